// Each method, written out by itself in a textbook's terms. They share no logic with the real ends.
import ./link { Leg, Mishaps, Trip }
import ./settings { Settings }

// One line of a ladder. `number` is the one that it carries, and one that's lost never arrives.
pub data Line { trip: Trip, number: Int, departs: Int, arrives: Int? }

// What the two ends have at the end of a tick.
pub data Snapshot { out: Int, delivered: Int }

// All that happens until the link falls silent.
pub data Record {
  lines: List<Line> = [],
  // There's one for each tick.
  snapshots: List<Snapshot> = [],
  timeouts: List<Int> = [],
  resent: List<Size> = [],
  needless: Int = 0,
  discarded: Int = 0,
  // The tick of the last ACK that the sender needed.
  finish: Int = 0,
}

fn Record.put(edit self, now: Int, trip: Trip, number: Int, mishaps: Mishaps) {
  arrives: Int? = match mishaps.get(trip) {
    none => now + 4
    some(:lost) => none
    some(:delayed(ticks)) => now + 4 + ticks
  }

  @lines.push(Line { trip, number, departs: now, arrives })
}

fn Record.send(edit self, now: Int, number: Int, mishaps: Mishaps) {
  earlier = @lines.filter(line => line.trip.leg == :packet and line.number == number)
  if not earlier.is_empty() { @resent.push(number) }
  if earlier.any(line => line.arrives is not none) { @needless += 1 }
  @put(now, Trip { leg: :packet, number, attempt: earlier.size + 1 }, number, mishaps)
}

fn Record.answer(edit self, now: Int, packet: Line, ack: Int, mishaps: Mishaps) {
  @put(now, Trip { leg: :ack, number: packet.number, attempt: packet.trip.attempt }, ack, mishaps)
}

fn Record.due(self, now: Int, leg: Leg) -> List<Line> {
  @lines.filter(line => line.arrives == now and line.trip.leg == leg)
}

// What's lost is gone two ticks after it left.
fn Record.is_silent(self, now: Int) -> Bool {
  @lines.all(line => (line.arrives else (line.departs + 2)) <= now)
}

pub fn textbook(count: Int, settings: Settings, mishaps: Mishaps) -> Record {
  match settings.method {
    :go_back_n => go_back_n(count, settings.window, settings.timeout, mishaps)
    :selective_repeat => selective_repeat(count, settings.window, settings.timeout, mishaps)
  }
}

fn go_back_n(count: Int, window: Int, timeout: Int, mishaps: Mishaps) -> Record {
  var record = Record {}
  var base = 0, next = 0, furthest = 0, expected = 0, deadline = timeout, now = 0
  loop {
    for packet in record.due(now, :packet) {
      if packet.number > expected { record.discarded += 1 }
      if packet.number == expected { expected += 1 }
      if expected > 0 { record.answer(now, packet, expected - 1, mishaps) }
    }

    for ack in record.due(now, :ack) {
      if ack.number < base { continue }
      base = ack.number + 1
      next = max(next, base)
      deadline = now + timeout
      record.finish = now
    }

    if base < count and now == deadline {
      record.timeouts.push(now)
      next = base
      deadline = now + timeout
    }

    if next < min(base + window, count) {
      record.send(now, next, mishaps)
      next += 1
      furthest = max(furthest, next)
    }

    record.snapshots.push(Snapshot { out: furthest - base, delivered: expected })
    if base == count and record.is_silent(now) { return record }
    now += 1
  }
}

fn selective_repeat(count: Int, window: Int, timeout: Int, mishaps: Mishaps) -> Record {
  var record = Record {}
  var deadlines = Map<Int, Int>(), received = Set<Int>()
  var next = 0, expected = 0, now = 0
  loop {
    for packet in record.due(now, :packet) {
      received.add(packet.number)
      while received.has(expected) { expected += 1 }
      record.answer(now, packet, packet.number, mishaps)
    }

    for ack in record.due(now, :ack) {
      if deadlines.swap_remove(ack.number) is not none { record.finish = now }
    }

    base = deadlines.keys().min() else next
    var chosen = deadlines.keys().first_where(number => deadlines.get(number) == now)
    if chosen is not none {
      record.timeouts.push(now)
    } else if next < min(base + window, count) {
      chosen = next
      next += 1
    }

    if chosen is some(number) {
      record.send(now, number, mishaps)
      deadlines[number] = now + timeout
    }

    record.snapshots.push(Snapshot { out: deadlines.size, delivered: expected })
    if base == count and record.is_silent(now) { return record }
    now += 1
  }
}
