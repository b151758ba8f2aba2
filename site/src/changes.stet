// The student's changes to the scenario. Most also move the clock to where a replay begins, but an
// eraser doesn't if neither run reaches what it erases.
import router
import widgets/toasts
import ./lab
import ./playback
import ./rules/link { Mishap, Trip }
import ./rules/narrowing { NarrowSize, Narrowing }
import ./rules/scenario { Scenario, most_mishaps }
import ./rules/settings { Bits, Timeout, WindowSize }

// A loss is twice as likely as a delay.
const random_mishaps: List<Mishap> = [:lost, :lost, :delayed(4)]

// Nothing before the trip can change, so the replay begins when it sets out.
pub fn set_mishap(trip: Trip, mishap: Mishap?) {
  var next = copy lab.scenario
  if not next.set_mishap(trip, mishap) {
    return toasts.show("The link can take {most_mishaps} mishaps. Let one through first.")
  }

  lab.set(next)
  if lab.comparison.first_departure(trip) is some(tick) { playback.replay_from(tick) }
}

pub fn add_random_mishap() {
  trips = lab.comparison.unharmed_trips()
  if trips.is_empty() {
    return toasts.show("All that both methods send has had a mishap already.")
  }

  set_mishap(trips[Random.below(trips.size)], random_mishaps[Random.below(random_mishaps.size)])
}

// It replaces any other, so the runs can change from the earlier of their ticks.
pub fn narrow_window(size: NarrowSize) {
  tick = playback.tick
  start = min(tick, lab.scenario.narrowing?.tick else tick)
  lab.set(Scenario { ..lab.scenario, narrowing: Narrowing { tick, size } })
  playback.replay_from(start)
}

pub fn erase_narrowing() {
  tick = lab.scenario.narrowing?.tick else return
  lab.set(Scenario { ..lab.scenario, narrowing: none })
  if tick <= playback.last_tick { playback.replay_from(tick) }
}

pub fn start_over(next: Scenario, field: Str = "") {
  lab.set(next, field: field)
  playback.replay_from(0)
}

pub fn set_message(message: Str) {
  start_over(Scenario { ..lab.scenario, message }, field: "message")
}

pub fn set_window(window: WindowSize) {
  start_over(Scenario { ..lab.scenario, window }, field: "window")
}

pub fn set_timeout(timeout: Timeout) {
  start_over(Scenario { ..lab.scenario, timeout }, field: "timeout")
}

// Unlike a drag along a slider, each choice is its own step for Back.
pub fn set_bits(bits: Bits?) { start_over(Scenario { ..lab.scenario, bits }) }

pub fn clear_mishaps_and_narrowing() {
  start_over(Scenario { ..lab.scenario, mishaps: Map(), narrowing: none })
}

task follow_back_and_forward {
  restart on router.url

  if router.arrival == :back_forward {
    lab.read_address()
    playback.show_opening()
  }
}
