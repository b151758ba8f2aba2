// Both ends and the link between them, at one tick of the clock.
import ./link { Flight, Leg, Mishaps, Trip, are_in_order }
import ./narrowing { Narrowing }
import ./numbering
import ./receiver { Outcome, Receiver }
import ./sender { Sender, Slot }
import ./settings { Settings, WindowSize }
import ./step

// A claim says nothing about a call that panics.
must only panic explicitly

// What an ACK did: it slid the window, marked a packet further along in it, or brought no news.
pub type AckEffect = slid(by: Int) | marked | ignored

// A packet that was taken for another, or an ACK that was taken for another packet's.
pub data MixUp { flight: Flight, taken_for: Size }

pub type Event =
  | sent(Flight)
  | lost(Flight)
  | received(flight: Flight, outcome: Outcome, reply: Size?)
  | acknowledged(number: Size, effect: AckEffect)
  | timed_out(numbers: List<Size>)
  | narrowed(window: WindowSize, goal: WindowSize)
  | mixed_up(MixUp)

pub type Exchange {
  // Packet n carries letter n.
  pub readonly letters: List<Text>,
  pub readonly now: Size = 0,
  pub readonly sender: Sender,
  pub readonly receiver: Receiver,
  pub readonly in_flight: List<Flight> = [],
  // These happened during this tick, in this order.
  pub readonly events: List<Event> = [],
  // This stops the exchange. The arrival has no effect, so its flight stays on the link.
  pub readonly mix_up: MixUp? = none,
}
  // What's delivered is an exact beginning of what was sent.
  claim @receiver.delivered.size <= @letters.size
  claim every n, letter in @receiver.delivered { letter == @letters[n] }
  // The sender never believes that a packet has arrived when it hasn't.
  claim every n, slot in @sender.slots {
    if slot.status == :acknowledged { @receiver.has(n) }
  }
  // It stops only at an arrival that's taken for another.
  claim if @mix_up is some(mix_up) {
    @in_flight.has(mix_up.flight)
      and mix_up.flight.has_arrived(@now)
      and is_mistaken(
        @sender,
        @receiver,
        mix_up.flight.trip.leg,
        mix_up.flight.number(),
        mix_up.taken_for,
      )
  }
  // The rest is what keeps those true.
  claim @sender.slots.size == @letters.size and @sender.settings == @receiver.settings
  claim @receiver.delivered.size <= @sender.next
  claim every n, letter in @receiver.held { n < @sender.next and letter == @letters[n] }
  claim every flight in @in_flight { is_genuine(flight, @letters, @sender.next, @receiver) }
  claim every flight in @in_flight {
    flight.departs <= @now and (flight.trip.leg == :packet) == (flight.cargo is :letter(_))
  }
  // A copy is on the link just once, as itself or as its reply.
  claim every j, later in @in_flight {
    every i in 0..j { not is_same_copy(@in_flight[i].trip, later.trip) }
  }
  claim every flight in @in_flight { was_sent(flight.trip, @sender) }

// The first packet in the end's range that shares this packet's or ACK's number is another one.
pub spec fn is_mistaken(
  sender: Sender,
  receiver: Receiver,
  leg: Leg,
  number: Int,
  other: Int,
) -> Bool {
  Settings { method, window, bits, .. } = sender.settings
  start: Int = if leg == :ack { sender.base } else { receiver.delivered.size }
  end: Int = if leg == :ack {
    sender.next
  } else if method == :go_back_n {
    start + 1
  } else {
    start + window
  }

  other != number
    and start <= other < end
    and numbering.are_alike(number, other, bits)
    and every earlier in start..other { not numbering.are_alike(number, earlier, bits) }
}

spec fn is_same_copy(a: Trip, b: Trip) -> Bool { a.number == b.number and a.attempt == b.attempt }

spec fn was_sent(trip: Trip, sender: Sender) -> Bool {
  trip.number < sender.next and trip.attempt <= sender.slots[trip.number].attempts
}

// A packet carries its own letter, and an ACK tells the truth, however late either one is.
spec fn is_genuine(flight: Flight, letters: [Text], sent_count: Int, receiver: Receiver) -> Bool {
  match flight.cargo {
    :letter(letter) => flight.trip.number < sent_count and letters.get(flight.trip.number) == letter
    :ack(number) => match receiver.settings.method {
      :go_back_n => number < receiver.delivered.size
      :selective_repeat => receiver.has(number)
    }
  }
}

// The exchange at tick 0, when the first packet has just left.
pub fn Exchange.new(
  take letters: List<Text>,
  settings: Settings,
  mishaps: Mishaps,
  narrowing: Narrowing?,
) -> Exchange {
  claim result.letters == letters and result.sender.settings == settings and result.now == 0
  claim step.is_start(result) and step.sends_are_told(result) and step.obeys(result, narrowing)
  claim every flight in result.in_flight { flight.mishap == mishaps.get(flight.trip) }
  claim are_in_order(result.in_flight)

  sender = Sender(settings, letters.size)
  var exchange = Exchange { letters, sender, receiver: Receiver(settings) }
  exchange.narrow(narrowing)
  exchange.transmit(mishaps)
  exchange
}

// Arrivals come before timers, so an ACK that comes at the last moment is still in time.
pub fn Exchange.tick(edit self, mishaps: Mishaps, narrowing: Narrowing?) {
  proved require @mix_up is none
  claim @letters == old @letters and @sender.settings == old @sender.settings
  claim @now == old @now + 1 and @sender.current_window <= old @sender.current_window

  // A packet is resent only if its timeout rule calls for it now, or did and it's still overdue.
  claim every flight in @in_flight {
    if flight.cargo is :letter(_) and flight.trip.number < old @sender.next {
      (old @in_flight).has(flight) or (old @sender).owes_resend(flight.trip.number, @now)
    }
  }

  claim every n, slot in @sender.slots {
    if slot.status == :overdue { (old @sender).owes_resend(n, @now) }
  }

  claim step.link_is_faithful(old self, self)
  claim step.packets_come_by_link(old self, self)
  claim step.packets_are_kept(old self, self)
  claim step.acks_are_fresh(old self, self)
  claim step.acks_are_heard(old self, self)
  claim step.copies_are_counted(old self, self)
  claim step.timers_restart_by_rule(old self, self)
  claim step.resends_are_called_for(old self, self)
  claim if are_in_order(old @in_flight) { are_in_order(@in_flight) }
  claim step.sends_are_told(self)
  claim if step.obeys(old self, narrowing) { step.obeys(self, narrowing) }

  // What leaves meets the mishap that was chosen for its trip, and no other.
  claim every flight in @in_flight {
    if flight.departs == @now { flight.mishap == mishaps.get(flight.trip) }
  }

  @now += 1
  @events.clear()
  @land_flights(mishaps)
  if @mix_up is not none { return }
  @check_timers()
  @narrow(narrowing)
  @transmit(mishaps)
}

pub fn Exchange.is_over(self) -> Bool {
  @mix_up is not none or (@sender.is_done() and @in_flight.is_empty())
}

pub fn Exchange.delivered_text(self) -> Text {
  claim @letters.join("").starts_with(result)
  claim if @sender.is_done() { result == @letters.join("") }

  proof sender_stays_close(self)
  prove @letters == @receiver.delivered + @letters[@receiver.delivered.size..]
  @receiver.delivered.join("")
}

// Flights that end at the same tick are taken in the order in which they left, up to any mix-up.
fn Exchange.land_flights(edit self, mishaps: Mishaps) {
  proved require @mix_up is none
  claim @now == old @now and @letters == old @letters and @sender.settings == old @sender.settings
  claim @sender.next == old @sender.next and @sender.base >= old @sender.base
  claim @sender.current_window == old @sender.current_window
  claim @sender.shared_timer_start
    == if @sender.base > old @sender.base { @now } else { old @sender.shared_timer_start }
  claim every n, slot in old @sender.slots {
    is_heard = any flight in old @in_flight {
      flight.acknowledges(n, @sender.settings.method, @now) and not @in_flight.has(flight)
    }

    @sender.slots[n] == if is_heard { Slot { ..slot, status: :acknowledged } } else { slot }
  }

  claim step.packets_come_by_link(old self, self)
  claim step.packets_are_kept(old self, self)
  claim step.acks_are_fresh(old self, self)
  claim every flight in old @in_flight { flight.ends() <= @now or @in_flight.has(flight) }
  claim @mix_up is not none or every flight in @in_flight { flight.ends() > @now }
  claim every flight in @in_flight {
    (old @in_flight).has(flight) or is_new_ack(flight, @now, mishaps)
  }

  claim if are_in_order(old @in_flight) { are_in_order(@in_flight) }
  claim every event in @events { event is not :sent(_) or (old @events).has(event) }

  now = @now
  while @in_flight.find_where(flight => flight.ends() <= now) is some(index) {
    invariant @mix_up is none and @receiver.delivered.size >= old @receiver.delivered.size
    invariant @now == now and @letters == old @letters and @sender.settings == old @sender.settings
    invariant @sender.next == old @sender.next and @sender.base >= old @sender.base
    invariant @sender.current_window == old @sender.current_window
    invariant @sender.shared_timer_start
      == if @sender.base > old @sender.base { now } else { old @sender.shared_timer_start }
    invariant every n, slot in old @sender.slots {
      @sender.slots[n] == slot
        or (@sender.slots[n] == Slot { ..slot, status: :acknowledged }
          and any flight in old @in_flight {
            flight.acknowledges(n, @sender.settings.method, now) and not @in_flight.has(flight)
          })
    }

    invariant step.packets_come_by_link(old self, self)
    invariant step.packets_are_kept(old self, self)
    invariant step.acks_are_fresh(old self, self)
    invariant every flight in old @in_flight { flight.ends() <= now or @in_flight.has(flight) }
    invariant every flight in old @in_flight {
      @in_flight.has(flight) or every n, slot in @sender.slots {
        if flight.acknowledges(n, @sender.settings.method, now) { slot.status == :acknowledged }
      }
    }

    invariant every flight in @in_flight {
      (old @in_flight).has(flight) or is_new_ack(flight, now, mishaps)
    }

    invariant if are_in_order(old @in_flight) { are_in_order(@in_flight) }
    invariant every event in @events { event is not :sent(_) or (old @events).has(event) }

    if @mistake(@in_flight[index]) is some(mix_up) {
      @events.push(:mixed_up(mix_up))
      @mix_up = mix_up
      return
    }

    flight = @in_flight.remove(index)

    // The link held it only once.
    prove not @in_flight.has(flight) and (old @in_flight).has(flight)
    match flight.cargo {
      _ if flight.is_lost() => @events.push(:lost(flight))
      :letter(letter) => @receive_packet(flight, letter, mishaps)
      :ack(number) => @receive_ack(number)
    }
  }
}

// The mix-up that there would be if this flight ended now. Each end sees only the carried number.
fn Exchange.mistake(self, flight: Flight) -> MixUp? {
  claim if result is some(mix_up) { mix_up.flight == flight }
  claim every other: Size {
    (result?.taken_for == other)
      == (not flight.is_lost()
        and is_mistaken(@sender, @receiver, flight.trip.leg, flight.number(), other))
  }

  proof numbering.alike_packets_share_a_number(flight.number(), @sender.settings.bits)
  if flight.is_lost() { return none }
  carried = numbering.carried(flight.number(), @sender.settings.bits)
  taken_for = try match flight.trip.leg {
    :packet => @receiver.identify(carried)
    :ack => @sender.identify(carried)
  }

  if taken_for == flight.number() { none } else { MixUp { flight, taken_for } }
}

spec fn is_new_ack(flight: Flight, now: Int, mishaps: Mishaps) -> Bool {
  flight.trip.leg == :ack and flight.departs == now and flight.mishap == mishaps.get(flight.trip)
}

// Neither this nor `receive_ack` can be given a wrong match, or anything after one.
fn Exchange.receive_packet(edit self, flight: Flight, letter: Str, mishaps: Mishaps) {
  proved require @mix_up is none
  proved require flight.trip.number < @sender.next and letter == @letters[flight.trip.number]
  proved require every other: Size {
    not is_mistaken(@sender, @receiver, :packet, flight.trip.number, other)
  }

  proved require was_sent(flight.trip, @sender)
  proved require every other in @in_flight { not is_same_copy(other.trip, flight.trip) }
  claim @now == old @now and @letters == old @letters and identical(@sender, old @sender)
  claim every other in old @in_flight { @in_flight.has(other) }
  claim every other in @in_flight {
    (old @in_flight).has(other) or is_new_ack(other, @now, mishaps)
  }

  outcome = @receiver.receive(flight.trip.number, letter)
  reply = @receiver.reply_to(flight.trip.number)
  @events.push(:received(flight, outcome, reply))
  if reply is some(number) {
    @in_flight.push(link.launch(Trip { ..flight.trip, leg: :ack }, :ack(number), @now, mishaps))
  }
}

fn Exchange.receive_ack(edit self, number: Size) {
  proved require @mix_up is none
  proved require every other: Size { not is_mistaken(@sender, @receiver, :ack, number, other) }
  proved require @receiver.has(number)
  proved require if @sender.settings.method == :go_back_n { number < @receiver.delivered.size }
  claim identical(self, Exchange { ..old self, sender: @sender, events: @events })

  is_news = @sender.slots[number].is_outstanding()
  base = @sender.base
  @sender.acknowledge(number, @now)
  effect: AckEffect = if @sender.base > base {
    :slid(@sender.base - base)
  } else if is_news {
    :marked
  } else {
    :ignored
  }

  @events.push(:acknowledged(number, effect))
}

fn Exchange.check_timers(edit self) {
  expired = @sender.check_timers(@now)
  if not expired.is_empty() { @events.push(:timed_out(expired)) }
}

// A window that can't close all the way at the narrowing's tick goes on closing at later ones.
fn Exchange.narrow(edit self, narrowing: Narrowing?) {
  Narrowing { tick, size } = narrowing else return
  if @now < tick { return }

  // It has closed all the way, or was no wider to begin with.
  before = @sender.current_window
  if before <= size { return }

  // A narrowing does nothing to a run that has ended. One that began earlier isn't stopped here,
  // since the run's last ACK may be the one that lets it close.
  if @now == tick and @is_over() { return }

  @sender.narrow(size)
  after = @sender.current_window
  if @now == tick or after < before { @events.push(:narrowed(after, size)) }
}

// The link takes one packet a tick.
fn Exchange.transmit(edit self, mishaps: Mishaps) {
  number = @sender.send(@now) else return
  trip = Trip { leg: :packet, number, attempt: @sender.slots[number].attempts }
  flight = link.launch(trip, :letter(@letters[number]), @now, mishaps)
  @events.push(:sent(flight))
  @in_flight.push(flight)
}

// This is the window rule as the receiver sees it: no packet is ever more than the chosen window
// ahead of what has been delivered.
pub proof fn sender_stays_close(exchange: Exchange) {
  spec delivered = exchange.receiver.delivered.size
  claim exchange.sender.base <= delivered
  claim every flight in exchange.in_flight {
    flight.cargo is :ack(_) or flight.trip.number < delivered + exchange.sender.settings.window
  }

  prove not exchange.receiver.has(delivered)
}
