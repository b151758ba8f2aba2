// Each method, written out by itself in a textbook's terms. They share no logic with the real ends.
import ./link { Mishaps, Trip }
import ./narrowing { Narrowing }
import ./settings { Settings }

// One line of a ladder. `number` is the one that it would carry if numbers were unlimited. It never
// arrives if it's lost, or if the run stops before it has an effect.
pub data Line { trip: Trip, number: Int, departs: Int, arrives: Int? }

// What the two ends have at the end of a tick.
pub data Snapshot { out: Int, window: Int, delivered: Int }

pub data Stop { trip: Trip, taken_for: Int }

// All that happens until the link falls silent, or the run stops.
pub data Record {
  lines: List<Line> = [],
  // There's one for each tick.
  snapshots: List<Snapshot> = [],
  timeouts: List<Int> = [],
  resent: List<Size> = [],
  needless: Int = 0,
  discarded: Int = 0,
  // The tick of the last ACK that the sender needed.
  finish: Int? = 0,
  stop: Stop? = none,
}

fn Record.put(edit self, now: Int, trip: Trip, number: Int, mishaps: Mishaps) {
  arrives: Int? = match mishaps.get(trip) {
    none => now + 4
    some(:lost) => none
    some(:delayed(ticks)) => now + 4 + ticks
  }

  @lines.push(Line { trip, number, departs: now, arrives })
}

fn Record.send(edit self, now: Int, number: Int, mishaps: Mishaps) {
  earlier = @lines.filter(line => line.trip.leg == :packet and line.number == number)
  if not earlier.is_empty() { @resent.push(number) }
  if earlier.any(line => line.arrives is not none) { @needless += 1 }
  @put(now, Trip { leg: :packet, number, attempt: earlier.size + 1 }, number, mishaps)
}

fn Record.answer(edit self, now: Int, packet: Line, ack: Int, mishaps: Mishaps) {
  @put(now, Trip { leg: :ack, number: packet.number, attempt: packet.trip.attempt }, ack, mishaps)
}

fn Record.due(self, now: Int) -> List<Line> { @lines.filter(line => line.arrives == now) }

// An end counts round the circle of numbers from the start of its range. Returns true if that
// brings it to the wrong packet, which stops the run.
fn Record.stop_if_misread(edit self, line: Line, start: Int, width: Int, modulus: Int?) -> Bool {
  circle = modulus else return false
  offset = (line.number % circle - start).floor_mod(circle)
  if offset >= width or start + offset == line.number { return false }
  @stop = Stop { trip: line.trip, taken_for: start + offset }
  @finish = none
  turn = (line.arrives else panic("it has arrived"), @lines.find(line) else panic("it was sent"))
  for at, edit other in @lines {
    if other.arrives is some(tick) and (tick, at) >= turn { other.arrives = none }
  }

  true
}

// What's lost is gone two ticks after it left.
fn Record.is_silent(self, now: Int) -> Bool {
  @lines.all(line => (line.arrives else (line.departs + 2)) <= now)
}

// The size that new packets go by, once this tick's arrivals and timers are over.
fn size_at(now: Int, size: Int, narrowing: Narrowing?, has_ended: Bool) -> Int {
  if narrowing is some(it) and it.tick == now and not has_ended { min(size, it.size) } else { size }
}

pub fn textbook(count: Int, settings: Settings, mishaps: Mishaps, narrowing: Narrowing?) -> Record {
  (window, timeout) = (settings.window, settings.timeout)
  modulus = settings.bits.map(bits => [2, 4, 8, 16][bits - 1])
  match settings.method {
    :go_back_n => go_back_n(count, window, timeout, modulus, mishaps, narrowing)
    :selective_repeat => selective_repeat(count, window, timeout, modulus, mishaps, narrowing)
  }
}

fn go_back_n(
  count: Int,
  window: Int,
  timeout: Int,
  modulus: Int?,
  mishaps: Mishaps,
  narrowing: Narrowing?,
) -> Record {
  var record = Record {}
  var base = 0, next = 0, furthest = 0, expected = 0, deadline = timeout, now = 0
  var size = window, shown = window
  loop {
    for line in record.due(now) {
      if line.trip.leg == :packet {
        if record.stop_if_misread(line, expected, 1, modulus) { break }
        if line.number > expected { record.discarded += 1 }
        if line.number == expected { expected += 1 }
        if expected > 0 { record.answer(now, line, expected - 1, mishaps) }
      } else {
        if record.stop_if_misread(line, base, furthest - base, modulus) { break }
        if line.number < base { continue }
        base = line.number + 1
        next = max(next, base)
        deadline = now + timeout
        record.finish = now
      }
    }

    if record.stop is not none {
      record.snapshots.push(Snapshot { out: furthest - base, window: shown, delivered: expected })
      return record
    }

    if base < count and now == deadline {
      record.timeouts.push(now)
      next = base
      deadline = now + timeout
    }

    size = size_at(now, size, narrowing, base == count and record.is_silent(now))
    shown = max(size, furthest - base)
    if next < furthest or next < min(base + size, count) {
      record.send(now, next, mishaps)
      next += 1
      furthest = max(furthest, next)
    }

    record.snapshots.push(Snapshot { out: furthest - base, window: shown, delivered: expected })
    if base == count and record.is_silent(now) { return record }
    now += 1
  }
}

fn selective_repeat(
  count: Int,
  window: Int,
  timeout: Int,
  modulus: Int?,
  mishaps: Mishaps,
  narrowing: Narrowing?,
) -> Record {
  var record = Record {}
  var deadlines = Map<Int, Int>(), received = Set<Int>()
  var next = 0, expected = 0, now = 0
  var size = window, shown = window
  loop {
    for line in record.due(now) {
      if line.trip.leg == :packet {
        if record.stop_if_misread(line, expected, window, modulus) { break }
        received.add(line.number)
        while received.has(expected) { expected += 1 }
        record.answer(now, line, line.number, mishaps)
      } else {
        oldest = deadlines.keys().min() else next
        if record.stop_if_misread(line, oldest, next - oldest, modulus) { break }
        if deadlines.swap_remove(line.number) is not none { record.finish = now }
      }
    }

    if record.stop is not none {
      record.snapshots.push(Snapshot { out: deadlines.size, window: shown, delivered: expected })
      return record
    }

    base = deadlines.keys().min() else next
    size = size_at(now, size, narrowing, base == count and record.is_silent(now))
    shown = max(size, (deadlines.keys().max() else base) - base + 1)
    var chosen = deadlines.keys().first_where(number => deadlines.get(number) == now)
    if chosen is not none {
      record.timeouts.push(now)
    } else if next < min(base + size, count) {
      chosen = next
      next += 1
    }

    if chosen is some(number) {
      record.send(now, number, mishaps)
      deadlines[number] = now + timeout
    }

    record.snapshots.push(Snapshot { out: deadlines.size, window: shown, delivered: expected })
    if base == count and record.is_silent(now) { return record }
    now += 1
  }
}
