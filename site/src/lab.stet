// The scenario that's on the page, and the ways to change it.
import ./playback
import ./rules/link { Mishap, Trip }
import ./rules/scenario { Scenario }

pub var scenario = Scenario {
  message: "Packet storm",
  mishaps: Map.of([2], number => (Trip { leg: :packet, number }, Mishap.lost)),
}

pub live comparison = @scenario.compare()

// Nothing before the trip can change, so the replay begins when it sets out.
pub fn set_mishap(trip: Trip, mishap: Mishap?) {
  @scenario.set_mishap(trip, mishap)
  if @comparison.first_departure(trip) is some(tick) { playback.replay_from(tick) }
}
