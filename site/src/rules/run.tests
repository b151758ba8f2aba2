import ./link { Leg, Mishap }
import ./model
import ./settings { Method, Timeout, WindowSize }

type Few = Int where 0 <= it <= 11
type Attempt = Int where 1 <= it <= 3
data Strike { leg: Leg, number: Few, attempt: Attempt, mishap: Mishap }

fn mishaps_of(strikes: [Strike]) -> Mishaps {
  Map.of(strikes, it => (Trip { leg: it.leg, number: it.number, attempt: it.attempt }, it.mishap))
}

fn letters(count: Int) -> List<Text> { List.filled_by(count, n => "<{n}>") }

fn with_second_lost(method: Method) -> Run {
  mishaps = mishaps_of([Strike { leg: :packet, number: 1, attempt: 1, mishap: :lost }])
  Run(letters(4), Settings { method, window: 4, timeout: 10 }, mishaps)
}

test "one loss costs go-back-N the rest of its window" {
  run = with_second_lost(:go_back_n)
  expect run.final_tally() == Tally { sent: 7, resent: [1, 2, 3], needless: 2, discarded: 2 }
  expect run.tally(6) == Tally { sent: 4, discarded: 1 }
  expect run.tally(18).resent == [1]
  expect run.timeout_ticks() == [18]
  expect run.finish_tick() == 28
}

test "one loss costs selective repeat one packet" {
  run = with_second_lost(:selective_repeat)
  expect run.final_tally() == Tally { sent: 5, resent: [1] }
  expect run.timeout_ticks() == [11]
  expect run.finish_tick() == 19
}

test "every packet leaves just when the textbook says" (
  count: Few,
  window: WindowSize,
  timeout: Timeout,
  method: Method,
  strikes: List<Strike>,
) {
  mishaps = mishaps_of(strikes)
  run = Run(letters(count), Settings { method, window, timeout }, mishaps)
  expected = match method {
    :go_back_n => model.go_back_n(count, window, timeout, mishaps)
    :selective_repeat => model.selective_repeat(count, window, timeout, mishaps)
  }

  packets = run.flights.filter(flight => flight.trip.leg == :packet)
  expect packets.map(flight => (flight.departs, Int(flight.trip.number))) == expected.sends
  expect run.finish_tick() == expected.finish
  expect run.at(run.finish_tick()).delivered_text() == letters(count).join("")
  expect run.timeout_ticks().size
    == run.frames.sum(frame => frame.events.count(event => event is :timed_out(_)))

  // The report and the commentary take each of selective repeat's timeouts to be for one packet.
  if method == :selective_repeat {
    expect not run.frames.any(frame => frame.events.any(event => event is :timed_out([_, _, ..])))
  }

  expect Set.of(run.flights.map(flight => flight.trip)).size == run.flights.size
}

test "nothing is resent on a clean link if the timer outlasts a round trip" (settings: Settings) {
  resent = Run(letters(12), settings, Mishaps()).final_tally().resent
  expect resent.is_empty() == (settings.timeout >= 8)
}

test "a mishap changes nothing that happened before its packet left" (
  settings: Settings,
  strikes: List<Strike>,
  pick: u8,
  mishap: Mishap,
) {
  var mishaps = mishaps_of(strikes)
  before = Run(letters(6), settings, mishaps)
  victim = before.flights[pick % before.flights.size]
  mishaps[victim.trip] = mishap
  after = Run(letters(6), settings, mishaps)
  expect after.frames[..victim.departs] == before.frames[..victim.departs]
}
