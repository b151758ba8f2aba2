// The scenario that's on the page, and the ways to change it.
import ./playback
import ./rules/lessons { Lesson }
import ./rules/link { Mishap, Trip }
import ./rules/scenario { Scenario }
import ./rules/settings { Timeout, WindowSize }

pub var scenario = Lesson.lost_packet.scenario()

pub live comparison = @scenario.compare()

// Nothing before the trip can change, so the replay begins when it sets out.
pub fn set_mishap(trip: Trip, mishap: Mishap?) {
  @scenario.set_mishap(trip, mishap)
  if @comparison.first_departure(trip) is some(tick) { playback.replay_from(tick) }
}

pub fn start_over(take next: Scenario) {
  @scenario = next
  playback.replay_from(0)
}

pub fn set_message(message: Str) { start_over(Scenario { ..@scenario, message }) }

pub fn set_window(window: WindowSize) { start_over(Scenario { ..@scenario, window }) }

pub fn set_timeout(timeout: Timeout) { start_over(Scenario { ..@scenario, timeout }) }

pub fn clear_mishaps() { start_over(Scenario { ..@scenario, mishaps: Map() }) }
