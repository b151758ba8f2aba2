// Scenarios for generated tests, up to the largest that the page allows.
import random
import ./link { Mishaps }
import ./model { textbook }
import ./narrowing { Narrowing }
import ./scenario { Scenario, most_letters, most_mishaps }
import ./settings { Settings }

// A mishap on a trip that's named at random seldom meets a late copy. So this does as a student
// would, and picks each victim from the ladder as it is by then.
pub fn aimed_mishaps(
  count: Int,
  settings: Settings,
  clicks: Int,
  seed: u64,
  narrowing: Narrowing?,
) -> Mishaps {
  var rng = random.new(seed)
  var mishaps = Mishaps()
  for _ in 0..clicks {
    unharmed =
      textbook(count, settings, mishaps, narrowing).lines.filter(line => not mishaps.has(line.trip))
    if unharmed.is_empty() { break }
    victim = unharmed[rng.below(unharmed.size)].trip
    mishaps[victim] = if rng.below(2) == 0 { :lost } else { :delayed(rng.below(8) + 1) }
  }

  mishaps
}

pub type LetterCount = Int where 1 <= it <= most_letters
pub type MishapCount = Int where 1 <= it <= most_mishaps

pub data Sample {
  count: LetterCount,
  settings: Settings,
  clicks: MishapCount,
  seed: u64,
  narrowing: Narrowing? = none,
}

// With few bits most runs stop early, so every test is also tried with unlimited numbers.
pub fn each_numbering(settings: Settings) -> Settings {
  each(settings, Settings { ..settings, bits: none })
}

pub fn Sample.each_numbering(self) -> Sample {
  Sample { ..self, settings: each_numbering(@settings) }
}

pub fn Sample.scenario(self) -> Scenario {
  Scenario {
    message: "abcdefghijklmnopqrstuvwxyz".first_bytes(@count),
    window: @settings.window,
    timeout: @settings.timeout,
    bits: @settings.bits,
    mishaps: aimed_mishaps(@count, @settings, @clicks, @seed, @narrowing),
    narrowing: @narrowing,
  }
}
