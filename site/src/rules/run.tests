import ./link { Leg, Mishap }
import ./model { Line, Snapshot, textbook }
import ./samples { Sample, aimed_mishaps }
import ./scenario { most_letters, most_mishaps }
import ./settings { Method }

type Few = Int where 0 <= it <= 11
type Attempt = Int where 1 <= it <= 3
data Strike { leg: Leg, number: Few, attempt: Attempt, mishap: Mishap }

fn mishaps_of(strikes: [Strike]) -> Mishaps {
  Map.of(strikes, it => (Trip { leg: it.leg, number: it.number, attempt: it.attempt }, it.mishap))
}

fn letters(count: Int) -> List<Text> { List.filled_by(count, n => "<{n}>") }

fn with_second_lost(method: Method) -> Run {
  mishaps = mishaps_of([Strike { leg: :packet, number: 1, attempt: 1, mishap: :lost }])
  Run(letters(4), Settings { method, window: 4, timeout: 10 }, mishaps)
}

test "one loss costs go-back-N the rest of its window" {
  run = with_second_lost(:go_back_n)
  expect run.final_tally() == Tally { sent: 7, resent: [1, 2, 3], needless: 2, discarded: 2 }
  expect run.tally(6) == Tally { sent: 4, discarded: 1 }
  expect run.tally(18).resent == [1]
  expect run.timeout_ticks() == [18]
  expect run.finish_tick() == 28
}

test "one loss costs selective repeat one packet" {
  run = with_second_lost(:selective_repeat)
  expect run.final_tally() == Tally { sent: 5, resent: [1] }
  expect run.timeout_ticks() == [11]
  expect run.finish_tick() == 19
}

fn line_of(flight: Flight) -> Line {
  Line {
    trip: flight.trip,
    number: if flight.cargo is :ack(number) { number } else { flight.trip.number },
    departs: flight.departs,
    arrives: if flight.is_lost() { none } else { flight.ends() },
  }
}

fn snapshot_of(frame: Exchange) -> Snapshot {
  Snapshot { out: frame.sender.outstanding_count(), delivered: frame.receiver.delivered.size }
}

fn expect_textbook_run(count: Int, settings: Settings, mishaps: Mishaps) {
  run = Run(letters(count), settings, mishaps)
  expected = textbook(count, settings, mishaps)
  expect run.flights.map(line_of) == expected.lines
  expect run.frames.map(snapshot_of) == expected.snapshots
  expect run.timeout_ticks() == expected.timeouts
  expect run.finish_tick() == expected.finish
  expect run.final_tally() == Tally {
    sent: count + expected.resent.size,
    resent: expected.resent,
    needless: expected.needless,
    discarded: expected.discarded,
  }

  expect run.at(run.finish_tick()).delivered_text() == letters(count).join("")
  expect run.timeout_ticks().size
    == run.frames.sum(frame => frame.events.count(event => event is :timed_out(_)))

  // The report and the commentary take each of selective repeat's timeouts to be for one packet.
  if settings.method == :selective_repeat {
    expect not run.frames.any(frame => frame.events.any(event => event is :timed_out([_, _, ..])))
  }

  expect Set.of(run.flights.map(flight => flight.trip)).size == run.flights.size
}

test "every packet, ACK and figure is just as the textbook says" (
  count: Few,
  settings: Settings,
  strikes: List<Strike>,
) {
  expect_textbook_run(count, settings, mishaps_of(strikes))
}

test "the textbook agrees on any message, with mishaps aimed at its ladder" (sample: Sample) {
  expect_textbook_run(sample.count, sample.settings, sample.scenario().mishaps)
}

fn each_method() -> Method { each(Method.go_back_n, :selective_repeat) }

test "the textbook agrees on the longest message, with the most mishaps" {
  settings = Settings { method: each_method(), window: each(1..9), timeout: each(5..21) }
  mishaps = aimed_mishaps(most_letters, settings, most_mishaps, 1)
  expect mishaps.size == most_mishaps
  expect_textbook_run(most_letters, settings, mishaps)
}

test "the textbook agrees when every mishap falls on one packet, or on its replies" {
  settings = Settings { method: each_method(), window: each(1, 8), timeout: each(5, 20) }
  leg = each(Leg.packet, :ack)
  number = each(0, most_letters - 1)
  var mishaps = Mishaps()
  for attempt in 1..=most_mishaps { mishaps[Trip { leg, number, attempt }] = :lost }
  expect_textbook_run(most_letters, settings, mishaps)
}

test "nothing is resent on a clean link if the timer outlasts a round trip" (settings: Settings) {
  resent = Run(letters(12), settings, Mishaps()).final_tally().resent
  expect resent.is_empty() == (settings.timeout >= 8)
}

test "a mishap changes nothing that happened before its packet left" (
  settings: Settings,
  strikes: List<Strike>,
  pick: u8,
  mishap: Mishap,
) {
  var mishaps = mishaps_of(strikes)
  before = Run(letters(6), settings, mishaps)
  victim = before.flights[pick % before.flights.size]
  mishaps[victim.trip] = mishap
  after = Run(letters(6), settings, mishaps)
  expect after.frames[..victim.departs] == before.frames[..victim.departs]
}
