// What follows for a whole run, from the rules that each of its ticks keeps. It's said in terms of
// `flights`, which is what the ladder draws and the report counts.
import ./link { Flight, are_in_order }
import ./narrowing { Narrowing }
import ./run { Run }
import ./step

part proofs/history

// At every tick, the link holds just those of the run's flights that have left, and that haven't
// yet ended or are frozen.
pub proof fn flights_match_the_link(run: Run, tick: Int, flight: Flight) {
  require 0 <= tick < run.frames.size
  claim run.frames[tick].in_flight.has(flight)
    == (run.flights.has(flight)
      and flight.departs <= tick
      and (tick < flight.ends() or run.freezes(flight)))

  only_a_stop_freezes(run, flight)
  if tick > 0 { flights_match_the_link(run, tick - 1, flight) }
}

// A stop freezes nothing that was due before its tick.
pub proof fn only_a_stop_freezes(run: Run, flight: Flight) {
  claim if run.freezes(flight) { run.stops() and flight.ends() >= run.last_tick() }
}

spec fn copies_by(flights: [Flight], tick: Int, number: Int) -> Int {
  flights.count(flight => flight.is_copy_of(number) and flight.departs <= tick)
}

// The flights have as many copies of a packet as the sender has sent, so none is left out or
// doubled.
pub proof fn flights_match_the_sender(run: Run, tick: Int, number: Int) {
  require 0 <= tick < run.frames.size and 0 <= number < run.frames[tick].letters.size
  claim copies_by(run.flights, tick, number) == run.frames[tick].sender.slots[number].attempts

  if tick > 0 { flights_match_the_sender(run, tick - 1, number) }
  count_grows_by_one_at_most(run.flights, tick, number)
  prove step.sends(run.frames[tick], number)
    == any flight in run.flights { flight.is_copy_of(number) and flight.departs == tick }
}

// A loss or a delay always takes effect: the receiver has a packet only once a copy that wasn't
// lost has had time to cross.
pub proof fn receives_only_what_arrives(run: Run, tick: Int, number: Size) {
  require 0 <= tick < run.frames.size
  claim if run.frames[tick].receiver.has(number) {
    any flight in run.flights { flight.brings(number, tick) and not run.freezes(flight) }
  }

  if tick > 0 {
    receives_only_what_arrives(run, tick - 1, number)
    prove every flight in run.frames[tick - 1].in_flight {
      run.flights.has(flight)
        and (run.frames[tick].in_flight.has(flight) or not run.freezes(flight))
    } by {
      flights_match_the_link(run, tick - 1, flight)
    }

    prove step.packets_come_by_link(run.frames[tick - 1], run.frames[tick])
    prove every flight in run.flights {
      if flight.brings(number, tick - 1) { flight.brings(number, tick) }
    }
  }
}

// An ACK that covers this packet has reached the sender by this tick, and before any stop.
pub spec fn is_acknowledged(run: Run, number: Int, tick: Int) -> Bool {
  any flight in run.flights {
    flight.acknowledges(number, run.settings.method, tick) and not run.freezes(flight)
  }
}

// The sender's buffer says that a packet is acknowledged just when the ladder does.
pub proof fn acks_match_the_sender(run: Run, tick: Int, number: Int) {
  require 0 <= tick < run.frames.size and 0 <= number < run.frames[tick].letters.size
  claim (run.frames[tick].sender.slots[number].status == :acknowledged)
    == is_acknowledged(run, number, tick)

  if tick > 0 {
    acks_match_the_sender(run, tick - 1, number)
    prove every flight: Flight {
      (run.frames[tick - 1].in_flight.has(flight) and not run.frames[tick].in_flight.has(flight))
        == (run.flights.has(flight) and flight.ends() == tick and not run.freezes(flight))
    } by {
      flights_match_the_link(run, tick - 1, flight)
    }

    // An ACK came either at this tick or before it. Without this step, the search is a long one.
    spec is_heard = any flight in run.frames[tick - 1].in_flight {
      flight.acknowledges(number, run.settings.method, tick)
        and not run.frames[tick].in_flight.has(flight)
    }

    prove is_acknowledged(run, number, tick) == (is_heard or is_acknowledged(run, number, tick - 1))
  }
}

// The window rule: a packet leaves only once all that are a window or more before it have their
// ACKs. That's the window as it is then, which is never more than the chosen one.
pub proof fn sends_only_within_window(run: Run, packet: Flight, number: Int) {
  require run.flights.has(packet) and packet.trip.leg == :packet
  require 0 <= number <= packet.trip.number - run.frames[packet.departs].sender.current_window
  claim is_acknowledged(run, number, packet.departs)

  acks_match_the_sender(run, packet.departs, number)
}

// From a narrowing's tick on, a new packet waits for the new size, even while the window is wider.
pub proof fn new_packets_go_by_new_size(
  run: Run,
  narrowing: Narrowing,
  packet: Flight,
  number: Int,
) {
  require every frame in run.frames { step.obeys(frame, narrowing) }
  require run.flights.has(packet) and packet.trip.leg == :packet and not packet.is_resend()
  require packet.departs >= narrowing.tick and 0 <= number <= packet.trip.number - narrowing.size
  claim is_acknowledged(run, number, packet.departs)

  copies_are_remembered(run, packet.departs, packet)
  acks_match_the_sender(run, packet.departs, number)
}

// The resend rule: a packet is sent again only if it has no ACK, and its method's timer has run out
// since the earlier copy left. This doesn't rely on the sender's own record of its timers.
pub proof fn resends_only_after_timeout(run: Run, earlier: Flight, later: Flight) {
  require run.flights.has(earlier) and run.flights.has(later) and later.repeats(earlier)

  spec number = later.trip.number
  claim not is_acknowledged(run, number, later.departs)
  claim match run.settings.method {
    :selective_repeat => later.departs >= earlier.departs + run.settings.timeout
    :go_back_n => any alarm in earlier.departs + 1..=later.departs {
      any oldest in 0..=number { has_stalled(run, oldest, alarm) }
    }
  }

  acks_match_the_sender(run, later.departs, number)
  copies_are_remembered(run, later.departs - 1, earlier)
  prove step.sends(run.frames[later.departs], number)
  spec alarm = last_timeout(run, later.departs, number)
  if alarm < later.departs { overdue_since_timeout(run, later.departs - 1, earlier) }

  // One timeout can't pay for two copies, so the latest came after the earlier copy left.
  prove earlier.departs < alarm
  copies_are_remembered(run, alarm - 1, earlier)
  if run.settings.method == :go_back_n { timeout_means_stall(run, alarm, number) }
}

// For a whole timeout up to the alarm, this packet was the oldest with no ACK, and wasn't sent
// again.
pub spec fn has_stalled(run: Run, oldest: Int, alarm: Int) -> Bool {
  start = alarm - run.settings.timeout
  start >= 0
    and not is_acknowledged(run, oldest, alarm)
    and (every number in 0..oldest { is_acknowledged(run, number, start) })
    and not any flight in run.flights {
      flight.is_copy_of(oldest) and start < flight.departs < alarm
    }
}

// What's drawn and reported as a resend is just a packet of which an earlier copy has left.
pub proof fn resends_are_the_repeats(run: Run, flight: Flight) {
  require run.flights.has(flight)
  claim flight.is_resend() == any earlier in run.flights { flight.repeats(earlier) }

  if flight.trip.leg == :packet and flight.departs > 0 {
    prove step.sends(run.frames[flight.departs], flight.trip.number)
    flights_match_the_sender(run, flight.departs - 1, flight.trip.number)
  }
}
