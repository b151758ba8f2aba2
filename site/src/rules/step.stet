// What one tick of the clock may do to an exchange. None of this runs: `Exchange.tick` is proved to
// keep these rules, and so is each pair of neighboring frames in a run.
import ./exchange { Exchange }
import ./link { Flight, Trip }
import ./narrowing { Narrowing }
import ./sender { Slot }

// At tick 0 nothing has happened, except that the first packet has left, if there is one.
pub spec fn is_start(exchange: Exchange) -> Bool {
  exchange.now == 0
    and exchange.mix_up is none
    and exchange.sender.shared_timer_start == 0
    and (every n: Size { not exchange.receiver.has(n) })
    and (every flight in exchange.in_flight { flight.trip == Trip { leg: :packet, number: 0 } })
    and every n, slot in exchange.sender.slots {
      slot == if sends(exchange, n) { Slot { status: :waiting, attempts: 1 } } else { Slot {} }
    }
}

pub spec fn follows(before: Exchange, after: Exchange) -> Bool {
  clock_moves_on(before, after)
    and link_is_faithful(before, after)
    and packets_come_by_link(before, after)
    and packets_are_kept(before, after)
    and acks_are_fresh(before, after)
    and acks_are_heard(before, after)
    and copies_are_counted(before, after)
    and timers_restart_by_rule(before, after)
    and resends_are_called_for(before, after)
}

// A copy of this packet went on the link during the exchange's latest tick.
pub spec fn sends(exchange: Exchange, number: Int) -> Bool {
  any flight in exchange.in_flight { flight.is_copy_of(number) and flight.departs == exchange.now }
}

// The events, from which the commentary is made, tell of just the packet that has left.
pub spec fn sends_are_told(exchange: Exchange) -> Bool {
  every flight: Flight {
    exchange.events.has(:sent(flight))
      == (flight.trip.leg == :packet
        and flight.departs == exchange.now
        and exchange.in_flight.has(flight))
  }
}

pub spec fn clock_moves_on(before: Exchange, after: Exchange) -> Bool {
  before.mix_up is none
    and after.now == before.now + 1
    and after.letters == before.letters
    and after.sender.settings == before.sender.settings
    and after.sender.current_window <= before.sender.current_window
}

// A flight is on the link from the tick at which it departs until the one at which it ends, unless
// a mix-up freezes it first.
pub spec fn link_is_faithful(before: Exchange, after: Exchange) -> Bool {
  (every flight in before.in_flight { flight.ends() <= after.now or after.in_flight.has(flight) })
    and every flight in after.in_flight {
      (flight.ends() > after.now or after.mix_up is not none)
        and (flight.departs == after.now or before.in_flight.has(flight))
    }
}

// The receiver gains a packet only when a copy of it arrives and is taken off the link.
pub spec fn packets_come_by_link(before: Exchange, after: Exchange) -> Bool {
  every n: Size {
    if after.receiver.has(n) and not before.receiver.has(n) {
      any flight in before.in_flight {
        flight.brings(n, after.now) and not after.in_flight.has(flight)
      }
    }
  }
}

pub spec fn packets_are_kept(before: Exchange, after: Exchange) -> Bool {
  every n: Size {
    if before.receiver.has(n) { after.receiver.has(n) }
  }
}

// Go-back-N's new ACKs cover all that had been delivered. Selective repeat's are for packets that
// have just arrived.
pub spec fn acks_are_fresh(before: Exchange, after: Exchange) -> Bool {
  every flight in after.in_flight {
    if flight.cargo is :ack(number) and not before.in_flight.has(flight) {
      match after.sender.settings.method {
        :go_back_n => number + 1 >= before.receiver.delivered.size
        :selective_repeat => any packet in before.in_flight { packet.brings(number, after.now) }
      }
    }
  }
}

// A packet is acknowledged just when an ACK that covers it arrives and is taken off the link, and
// then it stays so.
pub spec fn acks_are_heard(before: Exchange, after: Exchange) -> Bool {
  method = after.sender.settings.method
  every n, slot in after.sender.slots {
    is_heard = any flight in before.in_flight {
      flight.acknowledges(n, method, after.now) and not after.in_flight.has(flight)
    }

    (slot.status == :acknowledged)
      == (is_heard or before.sender.slots.get(n)?.status == :acknowledged)
  }
}

// The sender counts each copy of a packet, and the copy bears that count.
pub spec fn copies_are_counted(before: Exchange, after: Exchange) -> Bool {
  (every n, slot in before.sender.slots {
    after.sender.slots.get(n)?.attempts
      == if sends(after, n) { slot.attempts + 1 } else { slot.attempts }
  })
    and every flight in after.in_flight {
      if flight.trip.leg == :packet and flight.departs == after.now {
        after.sender.slots.get(flight.trip.number)?.attempts == flight.trip.attempt
      }
    }
}

// A packet's own timer starts just when it's sent. The shared one starts just when the window
// slides or its oldest packet is sent.
pub spec fn timers_restart_by_rule(before: Exchange, after: Exchange) -> Bool {
  is_restarted = after.sender.base != before.sender.base or sends(after, after.sender.base)
  shared_start = if is_restarted { after.now } else { before.sender.shared_timer_start }
  after.sender.shared_timer_start == shared_start and every n, slot in before.sender.slots {
    after.sender.slots.get(n)?.sent_at == if sends(after, n) { after.now } else { slot.sent_at }
  }
}

// A packet is resent, or left overdue, just if its timer runs out now or it was overdue already.
// One copy settles that debt, and so does an ACK.
pub spec fn resends_are_called_for(before: Exchange, after: Exchange) -> Bool {
  every n, slot in after.sender.slots {
    was_overdue = before.sender.slots.get(n)?.status == :overdue
    is_owed = slot.status != :acknowledged and (was_overdue or times_out(before, after, n))
    if sends(after, n) {
      after.mix_up is none and slot.status == :waiting and (is_owed or n == before.sender.next)
    } else {
      (slot.status == :overdue) == is_owed
    }
  }
}

// An ACK that slides go-back-N's window at the last moment saves the packets behind it too. No
// timer runs out after a mix-up.
pub spec fn times_out(before: Exchange, after: Exchange, number: Int) -> Bool {
  is_saved = after.sender.settings.method == :go_back_n and after.sender.base != before.sender.base
  before.sender.rule_calls_for(number, after.now) and not is_saved and after.mix_up is none
}

// The sender has the chosen window until the narrowing. From then on new packets go by the new
// size, and the window is wider only to reach a packet that's out, or if a mix-up has cut the tick
// short.
pub spec fn obeys(exchange: Exchange, narrowing: Narrowing?) -> Bool {
  sender = exchange.sender
  chosen = sender.settings.window
  Narrowing { tick, size } = narrowing else return sender.current_window == chosen
  if exchange.now < tick or chosen <= size or (exchange.now == tick and exchange.is_over()) {
    return sender.current_window == chosen
  }

  is_held_open = sender.ends_at_outstanding_packet() or exchange.mix_up is not none
  (sender.current_window == size or (sender.current_window > size and is_held_open))
    and every flight in exchange.in_flight {
      if flight.trip.leg == :packet
          and flight.trip.attempt == 1
          and flight.departs == exchange.now {
        flight.trip.number < sender.base + size
      }
    }
}
