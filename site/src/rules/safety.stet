// Why the safe windows are safe. None of this runs.
import ./exchange { sender_stays_close }
import ./history
import ./link { Flight, crossing_ticks }
import ./numbering
import ./receiver
import ./run { Run }
import ./scenario { Scenario }
import ./settings { Method }
import ./step

// With a safe window and no delays, a run never stops, whatever is lost and whatever the timeout.
pub proof fn safe_window_never_stops(scenario: Scenario, method: Method) {
  require numbering.is_safe(scenario.settings(method))
  require every _, mishap in scenario.mishaps { mishap == :lost }
  claim not scenario.run(method).stops()

  stop_has_a_cause(scenario.run(method))
}

// So when the commentary blames a delay, the method has met one.
pub proof fn stop_has_a_cause(run: Run) {
  claim if run.stops() and numbering.is_safe(run.settings) { not is_punctual(run) }

  if run.mix_up() is some(mix_up) and is_punctual(run) {
    history.flights_match_the_link(run, run.last_tick(), mix_up.flight)
    history.only_a_stop_freezes(run, mix_up.flight)
    sender_stays_close(run.last_frame())
    if mix_up.flight.trip.leg == :packet {
      receiver_stays_close(run, mix_up.flight, run.last_tick())
    } else {
      ack_stays_close(run, mix_up.flight)
      sender_trails_receiver(run, run.last_tick() - 1, mix_up.flight.departs - 1)
      prove not step.sends(run.last_frame(), mix_up.taken_for)
      prove run.frames[run.last_tick() - 1].sender.slots[mix_up.taken_for].attempts >= 1
    }

    // The two are too close together to share a number, if the window is safe.
    spec span = run.settings.window + receiver.window_size(run.settings)
    prove -span < mix_up.taken_for - mix_up.flight.number() < span
  }
}

pub spec fn is_punctual(run: Run) -> Bool {
  every flight in run.flights { flight.mishap is not some(:delayed(_)) }
}

// Once a packet has left, none that's a window or more before it is sent again.
proof fn never_goes_back_a_window(run: Run, earlier: Flight, later: Flight) {
  require run.flights.has(earlier) and earlier.trip.leg == :packet
  require run.flights.has(later) and later.trip.leg == :packet and earlier.departs <= later.departs
  claim earlier.trip.number < later.trip.number + run.settings.window

  if earlier.trip.number >= later.trip.number + run.settings.window {
    history.sends_only_within_window(run, earlier, later.trip.number)
    history.acks_match_the_sender(run, later.departs, later.trip.number)
    prove step.sends(run.frames[later.departs], later.trip.number)
  }
}

// Until a packet is due, the receiver's window starts at most a window past it.
proof fn receiver_stays_close(run: Run, packet: Flight, tick: Int) {
  require run.flights.has(packet) and packet.trip.leg == :packet
  require 0 <= tick < run.frames.size and tick <= packet.departs + crossing_ticks

  spec delivered = run.frames[tick].receiver.delivered.size
  claim delivered <= packet.trip.number + run.settings.window

  if delivered > 0 {
    history.receives_only_what_arrives(run, tick, delivered - 1)
    if run.flights.first_where(flight => flight.brings(delivered - 1, tick)) is some(earlier) {
      never_goes_back_a_window(run, earlier, packet)
    }
  }
}

// Just before an ACK leaves, the receiver's window starts at most its own width past that ACK.
proof fn ack_stays_close(run: Run, ack: Flight) {
  require is_punctual(run) and run.flights.has(ack) and ack.trip.leg == :ack
  claim ack.departs > 0
  claim run.frames[ack.departs - 1].receiver.delivered.size
    <= ack.number() + receiver.window_size(run.settings)

  spec before = run.frames[ack.departs - 1]
  prove step.acks_are_fresh(before, run.frames[ack.departs]) and not before.in_flight.has(ack)
  if before.in_flight.first_where(flight => flight.brings(ack.number(), ack.departs))
      is some(packet) {
    history.flights_match_the_link(run, ack.departs - 1, packet)
    history.only_a_stop_freezes(run, packet)
    receiver_stays_close(run, packet, ack.departs - 1)
  }
}

// The sender's window starts no further on than the receiver's did a crossing ago.
proof fn sender_trails_receiver(run: Run, tick: Int, earlier: Int) {
  require 0 <= earlier <= tick < run.frames.size and tick <= earlier + crossing_ticks

  spec lacking = run.frames[earlier].receiver.delivered.size
  claim run.frames[tick].sender.base <= lacking

  if lacking < run.frames[tick].sender.base {
    history.acks_match_the_sender(run, tick, lacking)
    spec method = run.settings.method
    if run.flights.first_where(flight => flight.acknowledges(lacking, method, tick)) is some(ack) {
      receiver_never_forgets(run, lacking, ack.departs, earlier)
    }
  }
}

proof fn receiver_never_forgets(run: Run, number: Size, since: Int, tick: Int) {
  require 0 <= since <= tick < run.frames.size and run.frames[since].receiver.has(number)
  claim run.frames[tick].receiver.has(number)

  if tick > since { receiver_never_forgets(run, number, since, tick - 1) }
}
