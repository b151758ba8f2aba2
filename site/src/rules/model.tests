// Each method, written out by itself in a textbook's terms. They share no logic with the real ends.
import ./link { Leg, Mishaps, Trip }

// The tick and the number of every packet that's sent, and the tick of the final ACK.
pub data Record { sends: List<(Int, Int)> = [], finish: Int = 0 }

data Arrival { tick: Int, leg: Leg, number: Int, attempt: Int }

type Wire { mishaps: Mishaps, arrivals: List<Arrival> = [], sends: List<(Int, Int)> = [] }

fn Wire.put(edit self, now: Int, trip: Trip, number: Int) {
  extra = match @mishaps.get(trip) {
    none => 0
    some(:lost) => return
    some(:delayed(ticks)) => ticks
  }

  @arrivals.push(Arrival { tick: now + 4 + extra, leg: trip.leg, number, attempt: trip.attempt })
}

fn Wire.send(edit self, now: Int, number: Int) {
  @sends.push((now, number))
  @put(now, Trip { leg: :packet, number, attempt: @sends.count(send => send.1 == number) }, number)
}

fn Wire.answer(edit self, packet: Arrival, ack: Int) {
  @put(packet.tick, Trip { leg: :ack, number: packet.number, attempt: packet.attempt }, ack)
}

fn Wire.due(self, now: Int, leg: Leg) -> List<Arrival> {
  @arrivals.filter(arrival => arrival.tick == now and arrival.leg == leg)
}

pub fn go_back_n(count: Int, window: Int, timeout: Int, mishaps: Mishaps) -> Record {
  var wire = Wire { mishaps }
  var base = 0, next = 0, expected = 0, deadline = timeout, now = 0
  loop {
    for packet in wire.due(now, :packet) {
      if packet.number == expected { expected += 1 }
      if expected > 0 { wire.answer(packet, expected - 1) }
    }

    for ack in wire.due(now, :ack) {
      if ack.number < base { continue }
      base = ack.number + 1
      next = max(next, base)
      deadline = now + timeout
    }

    if base == count { return Record { sends: wire.sends, finish: now } }
    if now == deadline {
      next = base
      deadline = now + timeout
    }

    if next < min(base + window, count) {
      wire.send(now, next)
      next += 1
    }

    now += 1
  }
}

pub fn selective_repeat(count: Int, window: Int, timeout: Int, mishaps: Mishaps) -> Record {
  var wire = Wire { mishaps }
  var deadlines = Map<Int, Int>()
  var next = 0, now = 0
  loop {
    for packet in wire.due(now, :packet) { wire.answer(packet, packet.number) }
    for ack in wire.due(now, :ack) { _ = deadlines.swap_remove(ack.number) }

    base = deadlines.keys().min() else next
    if base == count { return Record { sends: wire.sends, finish: now } }

    var chosen = deadlines.keys().first_where(number => deadlines.get(number) == now)
    if chosen is none and next < min(base + window, count) {
      chosen = next
      next += 1
    }

    if chosen is some(number) {
      wire.send(now, number)
      deadlines[number] = now + timeout
    }

    now += 1
  }
}
