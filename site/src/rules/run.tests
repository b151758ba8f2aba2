import ./link { Leg, Mishap }
import ./model { Line, Snapshot, Stop, textbook }
import ./numbering
import ./samples { Sample, aimed_mishaps, each_numbering }
import ./scenario { most_letters, most_mishaps }
import ./settings { Bits, Method }

type Few = Int where 0 <= it <= 11
type Attempt = Int where 1 <= it <= 3
data Strike { leg: Leg, number: Few, attempt: Attempt, mishap: Mishap }

fn mishaps_of(strikes: [Strike]) -> Mishaps {
  Map.of(strikes, it => (Trip { leg: it.leg, number: it.number, attempt: it.attempt }, it.mishap))
}

fn letters(count: Int) -> List<Text> { List.filled_by(count, n => "<{n}>") }

fn with_second_lost(method: Method) -> Run {
  mishaps = mishaps_of([Strike { leg: :packet, number: 1, attempt: 1, mishap: :lost }])
  Run(letters(4), Settings { method, window: 4, timeout: 10 }, mishaps, none)
}

test "one loss costs go-back-N the rest of its window" {
  run = with_second_lost(:go_back_n)
  expect run.final_tally() == Tally { sent: 7, resent: [1, 2, 3], needless: 2, discarded: 2 }
  expect run.tally(6) == Tally { sent: 4, discarded: 1 }
  expect run.tally(18).resent == [1]
  expect run.timeout_ticks() == [18]
  expect run.finish_tick() == 28
}

test "one loss costs selective repeat one packet" {
  run = with_second_lost(:selective_repeat)
  expect run.final_tally() == Tally { sent: 5, resent: [1] }
  expect run.timeout_ticks() == [11]
  expect run.finish_tick() == 19
}

fn line_of(flight: Flight, run: Run) -> Line {
  Line {
    trip: flight.trip,
    number: if flight.cargo is :ack(number) { number } else { flight.trip.number },
    departs: flight.departs,
    arrives: if flight.is_lost() or run.freezes(flight) { none } else { flight.ends() },
  }
}

fn snapshot_of(frame: Exchange) -> Snapshot {
  Snapshot {
    out: frame.sender.outstanding_count(),
    window: frame.sender.current_window,
    delivered: frame.receiver.delivered.size,
  }
}

fn expect_textbook_run(count: Int, settings: Settings, mishaps: Mishaps, narrowing: Narrowing?) {
  run = Run(letters(count), settings, mishaps, narrowing)
  expected = textbook(count, settings, mishaps, narrowing)
  expect run.flights.map(flight => line_of(flight, run)) == expected.lines
  expect run.mix_up().map(it => Stop { trip: it.flight.trip, taken_for: it.taken_for })
    == expected.stop
  expect run.frames.map(snapshot_of) == expected.snapshots
  expect run.timeout_ticks() == expected.timeouts
  expect run.finish_tick() == expected.finish
  first_copies = expected.lines.count(line => line.trip.leg == :packet and line.trip.attempt == 1)
  expect run.final_tally() == Tally {
    sent: first_copies + expected.resent.size,
    resent: expected.resent,
    needless: expected.needless,
    discarded: expected.discarded,
  }

  if run.finish_tick() is some(tick) {
    expect first_copies == count and run.at(tick).delivered_text() == letters(count).join("")
  }

  expect run.timeout_ticks().size
    == run.frames.sum(frame => frame.events.count(event => event is :timed_out(_)))

  // The report and the commentary take each of selective repeat's timeouts to be for one packet.
  if settings.method == :selective_repeat {
    expect not run.frames.any(frame => frame.events.any(event => event is :timed_out([_, _, ..])))
  }

  expect Set.of(run.flights.map(flight => flight.trip)).size == run.flights.size
}

test "every packet, ACK and figure is just as the textbook says" (
  count: Few,
  settings: Settings,
  strikes: List<Strike>,
) {
  expect_textbook_run(count, each_numbering(settings), mishaps_of(strikes), none)
}

test "the textbook agrees on any message, with mishaps aimed at its ladder" (drawn: Sample) {
  sample = drawn.each_numbering()
  expect_textbook_run(sample.count, sample.settings, sample.scenario().mishaps, sample.narrowing)
}

fn each_method() -> Method { each(Method.go_back_n, :selective_repeat) }

test "the textbook agrees on the longest message, with the most mishaps" {
  settings = Settings { method: each_method(), window: each(1..9), timeout: each(5..21) }
  mishaps = aimed_mishaps(most_letters, settings, most_mishaps, 1, none)
  expect mishaps.size == most_mishaps
  expect_textbook_run(most_letters, settings, mishaps, none)
}

test "the textbook agrees when every mishap falls on one packet, or on its replies" {
  settings = Settings { method: each_method(), window: each(1, 8), timeout: each(5, 20) }
  leg = each(Leg.packet, :ack)
  number = each(0, most_letters - 1)
  var mishaps = Mishaps()
  for attempt in 1..=most_mishaps { mishaps[Trip { leg, number, attempt }] = :lost }
  expect_textbook_run(most_letters, settings, mishaps, none)
}

test "nothing is resent on a clean link if the timer outlasts a round trip" (settings: Settings) {
  resent = Run(letters(12), each_numbering(settings), Mishaps(), none).final_tally().resent
  expect resent.is_empty() == (settings.timeout >= 8)
}

test "a mishap changes nothing that happened before its packet left" (
  drawn: Settings,
  strikes: List<Strike>,
  pick: u8,
  mishap: Mishap,
) {
  settings = each_numbering(drawn)
  var mishaps = mishaps_of(strikes)
  before = Run(letters(6), settings, mishaps, none)
  victim = before.flights[pick % before.flights.size]
  mishaps[victim.trip] = mishap
  after = Run(letters(6), settings, mishaps, none)
  expect after.frames[..victim.departs] == before.frames[..victim.departs]
}

test "until it stops, a run is just as it would be with unlimited numbers" (sample: Sample) {
  settings = Settings { ..sample.settings, bits: Bits.of(each(1..5)) }
  mishaps = sample.scenario().mishaps
  narrowing = sample.narrowing
  run = Run(letters(sample.count), settings, mishaps, narrowing)
  unlimited = Run(letters(sample.count), Settings { ..settings, bits: none }, mishaps, narrowing)
  for tick in 0..run.last_tick() { expect run.events_at(tick) == unlimited.events_at(tick) }

  last_events = run.last_frame().events
  if run.mix_up() is some(mix_up) {
    earlier = unlimited.events_at(run.last_tick())[..last_events.size - 1]
    expect last_events == earlier + [Event.mixed_up(mix_up)]
    expect run.flights == unlimited.flights[..run.flights.size]
  } else {
    expect last_events == unlimited.last_frame().events and run.flights == unlimited.flights
  }
}

test "with a safe window and no delays, no losses can stop a run" (sample: Sample) {
  bits: Bits = each(1..5)
  window = min(numbering.largest_safe_window(sample.settings.method, bits), 8)
  settings = Settings { ..sample.settings, window, bits }
  var losses = Sample { ..sample, settings: Settings { ..settings, bits: none } }.scenario().mishaps
  for _, edit mishap in losses { mishap = :lost }
  expect not Run(letters(sample.count), settings, losses, sample.narrowing).stops()
}

test "the textbook agrees on where the longest message stops, with any bits and window" {
  bits = Bits.of(each(1..5))
  settings = Settings { method: each_method(), window: each(1..9), timeout: each(5, 7, 10), bits }
  mishaps = aimed_mishaps(most_letters, settings, each(0, 4, most_mishaps), 1, none)
  expect_textbook_run(most_letters, settings, mishaps, none)
}

// A narrowing that's drawn at random seldom falls inside a run, so this picks one of its ticks.
test "the textbook agrees on a narrowing at any tick, and until then the run is as it was" (
  drawn: Sample,
  pick: u16,
) {
  sample = Sample { ..drawn.each_numbering(), narrowing: none }
  mishaps = sample.scenario().mishaps
  plain = Run(letters(sample.count), sample.settings, mishaps, none)
  narrowing = Narrowing { tick: pick % plain.frames.size, size: each(1, 2, 5) }
  expect_textbook_run(sample.count, sample.settings, mishaps, narrowing)
  narrowed = Run(letters(sample.count), sample.settings, mishaps, narrowing)
  expect narrowed.frames[..narrowing.tick] == plain.frames[..narrowing.tick]
  if narrowing.size >= sample.settings.window or narrowing.tick == plain.last_tick() {
    expect narrowed.frames == plain.frames
  }
}

test "the textbook agrees on every narrowing of a short run with a few mishaps" {
  settings = Settings { method: each_method(), window: each(4, 8), timeout: each(5, 10) }
  mishaps = aimed_mishaps(10, settings, 4, 1, none)
  for tick in 0..=Run(letters(10), settings, mishaps, none).frames.size {
    for size in 1..=settings.window - 1 {
      expect_textbook_run(10, settings, mishaps, Narrowing { tick, size })
    }
  }
}

test "the textbook agrees on the longest message, narrowed among the most mishaps" {
  settings = Settings { method: each_method(), window: 8, timeout: each(5, 20) }
  narrowing = Narrowing { tick: each(0, 7, 30), size: each(1, 7) }
  mishaps = aimed_mishaps(most_letters, settings, most_mishaps, 1, narrowing)
  expect_textbook_run(most_letters, settings, mishaps, narrowing)
}
