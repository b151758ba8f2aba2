// The lemmas behind the rules in history.stet.
part of history

proof fn count_grows_by_one_at_most(flights: [Flight], tick: Int, number: Int) {
  require are_in_order(flights)

  spec is_sent = any flight in flights { flight.is_copy_of(number) and flight.departs == tick }
  claim copies_by(flights, tick, number)
    == copies_by(flights, tick - 1, number) + if is_sent { 1 } else { 0 }

  if flights.size > 0 {
    count_grows_by_one_at_most(flights[..flights.size - 1], tick, number)
  }
}

proof fn copies_are_remembered(run: Run, tick: Int, packet: Flight) {
  require run.flights.has(packet) and packet.trip.leg == :packet
  require packet.departs <= tick < run.frames.size
  claim run.frames[tick].sender.slots.get(packet.trip.number) is some(slot)
    and slot.sent_at >= packet.departs
    and slot.attempts >= packet.trip.attempt >= 1

  prove step.sends(run.frames[packet.departs], packet.trip.number)

  if tick > packet.departs { copies_are_remembered(run, tick - 1, packet) }
}

// The latest tick, up to this one, at which this packet timed out, or else 0.
spec fn last_timeout(run: Run, tick: Int, number: Int) -> Int {
  require 0 <= tick < run.frames.size
  claim 0 <= result <= tick
  claim result == 0 or step.times_out(run.frames[result - 1], run.frames[result], number)

  if tick == 0 or step.times_out(run.frames[tick - 1], run.frames[tick], number) { return tick }
  last_timeout(run, tick - 1, number)
}

proof fn overdue_since_timeout(run: Run, tick: Int, packet: Flight) {
  require run.flights.has(packet) and packet.trip.leg == :packet
  require packet.departs <= tick < run.frames.size
  claim if run.frames[tick].sender.slots.get(packet.trip.number)?.status == :overdue {
    last_timeout(run, tick, packet.trip.number) > packet.departs
  }

  if tick > packet.departs { overdue_since_timeout(run, tick - 1, packet) }
}

// Since the shared timer started, the window hasn't moved and its oldest packet hasn't been sent.
proof fn shared_timer_is_true(run: Run, tick: Int) {
  require 0 <= tick < run.frames.size

  spec sender = run.frames[tick].sender
  claim 0 <= sender.shared_timer_start <= tick
  claim every since in sender.shared_timer_start..=tick {
    run.frames[since].sender.base == sender.base
  }

  claim every since in sender.shared_timer_start + 1..=tick {
    not step.sends(run.frames[since], sender.base)
  }

  if tick > 0 { shared_timer_is_true(run, tick - 1) }
}

proof fn timeout_means_stall(run: Run, alarm: Int, number: Int) {
  require run.settings.method == :go_back_n and 0 < alarm < run.frames.size
  require step.times_out(run.frames[alarm - 1], run.frames[alarm], number)

  spec oldest = run.frames[alarm].sender.base
  claim oldest <= number and has_stalled(run, oldest, alarm)

  shared_timer_is_true(run, alarm - 1)
  acks_match_the_sender(run, alarm, oldest)
  spec start = alarm - run.settings.timeout
  prove run.frames[start].sender.base == oldest
  prove every n in 0..oldest { is_acknowledged(run, n, start) }
}
