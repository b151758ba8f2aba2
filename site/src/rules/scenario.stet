// All that the student chooses, and the two runs that follow from it.
import unicode
import ./link { Flight, Mishap, Mishaps, Trip }
import ./narrowing { Narrowing }
import ./run { Run }
import ./settings { Bits, Method, Settings, Timeout, WindowSize }
import ./step

// Any more wouldn't fit across a buffer.
pub const most_letters = 24

// A letter can have any number of accents, so the message's field has a limit of its own. It counts
// in UTF-16's units.
pub const longest_typed = 200

// Every loss lengthens a run, so without a limit a shared address could hang the page.
pub const most_mishaps = 60

pub data Scenario {
  message: Text,
  window: WindowSize = 4,
  timeout: Timeout = 10,
  bits: Bits? = none,
  mishaps: Mishaps = Mishaps(),
  narrowing: Narrowing? = none,
}

// A letter is what a reader would call one, so an accent or an emoji is never split.
pub fn Scenario.letters(self) -> List<Text> {
  // The letters spell the message from its start, and stop early only at the limit.
  claim @message.starts_with(result.join(""))
  claim result.size == most_letters or result.join("") == @message
  claim result.size <= most_letters
  claim every letter in result { not letter.is_empty() }

  var letters = List<Text>()
  var rest: Str = @message
  while letters.size < most_letters and not rest.is_empty() {
    invariant letters.join("") + rest == @message

    letter = unicode.first_graphemes(rest, 1)
    letters.push(letter)
    rest = rest[letter.size..]
  }

  letters
}

pub fn Scenario.is_cut_short(self) -> Bool { unicode.grapheme_count(@message) > most_letters }

// With no mishap, the trip goes through unharmed. Returns false if there's no room for another.
pub fn Scenario.set_mishap(edit self, trip: Trip, mishap: Mishap?) -> Bool {
  claim result == (mishap is none or (old @mishaps).has(trip) or old @mishaps.size < most_mishaps)
  claim identical(self, Scenario { ..old self, mishaps: @mishaps })
  claim every other: Trip {
    @mishaps.get(other) == if result and other == trip { mishap } else { (old @mishaps).get(other) }
  }

  match mishap {
    some(_) if @mishaps.size >= most_mishaps and not @mishaps.has(trip) => return false
    some(chosen) => @mishaps[trip] = chosen
    none => _ = @mishaps.swap_remove(trip)
  }

  true
}

pub fn Scenario.settings(self, method: Method) -> Settings {
  Settings { method, window: @window, timeout: @timeout, bits: @bits }
}

// The run is of this scenario's letters, with its window, timeout, bits, mishaps and narrowing.
pub spec fn Scenario.is_played_by(self, run: Run, method: Method) -> Bool {
  run.settings == Settings { method, window: @window, timeout: @timeout, bits: @bits }
    and (every flight in run.flights { flight.mishap == @mishaps.get(flight.trip) })
    and every frame in run.frames {
      frame.letters == @letters()
        and frame.sender.settings == run.settings
        and step.obeys(frame, @narrowing)
    }
}

pub fn Scenario.run(self, method: Method) -> Run {
  claim @is_played_by(result, method)

  // These are the brief's first two rules, in terms of what the student typed and chose.
  claim every frame in result.frames { @message.starts_with(frame.delivered_text()) }
  claim every frame in result.frames {
    frame.sender.outstanding_count() <= frame.sender.current_window <= @window
  }

  // A run that delivered nothing would keep those too.
  claim result.stops() or result.last_frame().receiver.delivered == @letters()
  claim if @bits is none { not result.stops() }

  Run(@letters(), @settings(method), @mishaps, @narrowing)
}

// Both methods under the same mishaps, and on the same clock.
pub data Comparison { go_back_n: Run, selective_repeat: Run }

pub fn Scenario.compare(self) -> Comparison {
  claim every method: Method { @is_played_by(result.run(method), method) }

  Comparison { go_back_n: @run(:go_back_n), selective_repeat: @run(:selective_repeat) }
}

pub fn Comparison.run(self, method: Method) -> read Run {
  match method {
    :go_back_n => @go_back_n
    :selective_repeat => @selective_repeat
  }
}

pub fn Comparison.last_tick(self) -> Int {
  max(@go_back_n.last_tick(), @selective_repeat.last_tick())
}

// The ticks at which something happens under either method.
pub fn Comparison.eventful_ticks(self) -> List<Int> {
  List
    .filled_by(@last_tick() + 1, tick => Int(tick))
    .filter(tick => Method.all.any(method => not @run(method).events_at(tick).is_empty()))
}

// The first tick at which either method sets out on this trip.
pub fn Comparison.first_departure(self, trip: Trip) -> Int? {
  Method.all.filter_map(method => @run(method).flight(trip)?.departs).min()
}

// The trips that both methods make, and that nothing has happened to yet.
pub fn Comparison.unharmed_trips(self) -> List<Trip> {
  @go_back_n.flights
    .filter(flight => flight.mishap is none and @selective_repeat.flight(flight.trip) is not none)
    .map(flight => flight.trip)
}
