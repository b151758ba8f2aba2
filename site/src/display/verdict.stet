// How the two methods compare, once both have finished or stopped.
import fields
import ../rules/run { Run }
import ../rules/scenario { Comparison, Scenario }
import ../rules/settings { Method }
import ./words
import ../rules/link { Trip }

// Resends are compared only if both methods finish.
pub fn headline(comparison: Comparison) -> Text {
  stops = Method.all.filter_map(method => on_stop(comparison.run(method)))
  if stops.is_empty() { on_resends(comparison) } else { stops.join(" ") }
}

fn on_stop(run: Run) -> Text? {
  if not run.stops() { return none }
  letters = run.last_frame().receiver.delivered.size.with_noun("letter", "letters")
  "{run.settings.method.title} {ending(run)}, with {letters} delivered."
}

fn on_resends(comparison: Comparison) -> Text {
  by_going_back = comparison.go_back_n.final_tally().resent.size
  by_selecting = comparison.selective_repeat.final_tally().resent.size
  if by_going_back != by_selecting {
    "Go-back-N resent {packets(by_going_back)}, and selective repeat resent {packets(by_selecting)}."
  } else if by_going_back == 0 {
    "Neither method had to send anything again."
  } else {
    "Each method resent {packets(by_going_back)}."
  }
}

fn packets(count: Int) -> Text {
  if count == 0 { "nothing" } else { count.with_noun("packet", "packets") }
}

// Times are compared only if both methods finish.
pub fn on_time(comparison: Comparison) -> Text? {
  lead = (try comparison.go_back_n.finish_tick()) - (try comparison.selective_repeat.finish_tick())
  if lead > 0 {
    "Selective repeat finished {words.ticks(lead)} sooner."
  } else if lead < 0 {
    "Go-back-N finished {words.ticks(-lead)} sooner."
  } else {
    "They finished together."
  }
}

pub fn on_luck(comparison: Comparison) -> Text? {
  claim (result is none) == every trip: Trip {
    comparison.go_back_n.struck_trips().has(trip)
      == comparison.selective_repeat.struck_trips().has(trip)
  }

  going_back = comparison.go_back_n.struck_trips()
  selecting = comparison.selective_repeat.struck_trips()
  only_going_back = going_back.count(trip => not selecting.has(trip))
  only_selecting = selecting.count(trip => not going_back.has(trip))
  if only_going_back == 0 and only_selecting == 0 { return none }
  "Their luck differed: {only_going_back.with_noun("mishap", "mishaps")} struck only go-back-N, "
    + "and {only_selecting} struck only selective repeat."
}

// Luck is mentioned exactly when a mishap is on a trip that just one method makes.
pub proof fn luck_is_told_when_it_differs(scenario: Scenario) {
  spec comparison = scenario.compare()
  claim (on_luck(comparison) is not none) == any trip, _ in scenario.mishaps {
    (any flight in comparison.go_back_n.flights { flight.trip == trip })
      != (any flight in comparison.selective_repeat.flights { flight.trip == trip })
  }

  prove scenario.is_played_by(comparison.run(:go_back_n), :go_back_n)
  prove scenario.is_played_by(comparison.run(:selective_repeat), :selective_repeat)
}

pub data Measure { name: Text, go_back_n: Text, selective_repeat: Text }
pub Measure is fields.Fields

pub fn measures(comparison: Comparison) -> List<Measure> {
  [
    measure(comparison, "Sent again", run => list_resends(run.final_tally().resent)),
    measure(
      comparison,
      "Resends when an earlier copy wasn't lost",
      run => "{run.final_tally().needless}",
    ),
    measure(comparison, "Discarded as out of order", run => "{run.final_tally().discarded}"),
    measure(comparison, "Timeouts", run => "{run.timeout_ticks().size}"),
    measure(comparison, "Packets sent in all", run => "{run.final_tally().sent}"),
    measure(comparison, "All acknowledged at", ending),
    measure(comparison, "Mishaps met", run => "{run.struck_trips().size}"),
  ]
}

fn measure(comparison: Comparison, name: Str, reading: fn(Run) -> Text) -> Measure {
  Measure {
    name,
    go_back_n: reading(comparison.go_back_n),
    selective_repeat: reading(comparison.selective_repeat),
  }
}

fn ending(run: Run) -> Text {
  if run.finish_tick() is some(tick) { "tick {tick}" } else { "stopped at tick {run.last_tick()}" }
}

fn list_resends(numbers: [Size]) -> Text {
  var counts = Map<Size, Int>()
  for number in numbers.sorted() { counts.get_or_insert(number, 0) += 1 }
  items = counts.map((number, count) => if count > 1 { "{number} (×{count})" } else { "{number}" })
  match items {
    [] => "nothing"
    [only] => "packet {only}"
    else => "packets {items.join(", ")}"
  }
}

expect list_resends([3, 4, 2, 3]) == "packets 2, 3 (×2), 4"
