// A whole exchange, worked out in advance and kept tick by tick, so that it can be rewound.
import ./exchange { Event, Exchange, MixUp, sender_stays_close }
import ./link { Flight, Mishaps, Trip, are_in_order }
import ./narrowing { Narrowing }
import ./settings { Settings }
import ./step

pub type Run {
  pub readonly settings: Settings,
  // Frame t is the exchange at tick t.
  pub readonly frames: List<Exchange>,
  // Every packet and ACK is here, in the order in which they left.
  pub readonly flights: List<Flight>,
}
  // Each frame is one tick after the last.
  claim not @frames.is_empty() and step.is_start(@frames[0])
  claim every tick, frame in @frames { frame.now == tick and frame.sender.settings == @settings }
  claim every tick in 1..@frames.size { step.follows(@frames[tick - 1], @frames[tick]) }
  claim @frames[@frames.size - 1].is_over()
  // The flights are exactly what went on the link.
  claim every flight: Flight { @flights.has(flight) == was_launched(flight, @frames) }
  claim @flights.size == @frames.sum(launch_count)
  claim are_in_order(@flights)
  claim every frame in @frames { step.sends_are_told(frame) }

pub spec fn was_launched(flight: Flight, frames: [Exchange]) -> Bool {
  flight.departs < frames.size and frames[flight.departs].in_flight.has(flight)
}

pub spec fn launch_count(frame: Exchange) -> Int {
  frame.in_flight.count(flight => flight.departs == frame.now)
}

pub fn Run.new(
  letters: List<Text>,
  settings: Settings,
  mishaps: Mishaps,
  narrowing: Narrowing?,
) -> Run {
  claim result.settings == settings
  claim every frame in result.frames {
    frame.letters == letters and frame.sender.settings == settings
  }

  claim every frame in result.frames { step.obeys(frame, narrowing) }
  claim result.stops() or result.last_frame().receiver.delivered == letters
  claim every flight in result.flights { flight.mishap == mishaps.get(flight.trip) }

  var exchange = Exchange(letters, settings, mishaps, narrowing)
  var frames: List<Exchange> = [exchange]

  // Each mishap strikes one trip, so sooner or later the link runs out of them and this ends.
  while not exchange.is_over() {
    // Each frame is made by ticking the one before, and so `tick`'s claims cover the whole run.
    invariant every tick in 1..frames.size { step.follows(frames[tick - 1], frames[tick]) }
    invariant frames.size > 0 and identical(exchange, frames[frames.size - 1])
    invariant every flight: Flight {
      if was_launched(flight, frames) { flight.mishap == mishaps.get(flight.trip) }
    }

    exchange.tick(mishaps, narrowing)
    frames.push(exchange)
  }

  proof sender_stays_close(exchange)
  flights = departures(frames)
  Run { settings, frames, flights }
}

fn departures(frames: [Exchange]) -> List<Flight> {
  proved require every tick, frame in frames { frame.now == tick and are_in_order(frame.in_flight) }
  claim every flight: Flight { result.has(flight) == was_launched(flight, frames) }
  claim result.size == frames.sum(launch_count)
  claim are_in_order(result)

  frames.flat_map(frame => frame.in_flight.filter(flight => flight.departs == frame.now))
}

// The tick at which the link falls silent, or a mix-up stops the run.
pub fn Run.last_tick(self) -> Int { @frames.size - 1 }

pub fn Run.last_frame(self) -> read Exchange { @frames[@last_tick()] }

pub fn Run.mix_up(self) -> MixUp? { @last_frame().mix_up }

pub fn Run.stops(self) -> Bool { @last_frame().mix_up is not none }

// The run stopped before this flight was taken in or lost.
pub fn Run.freezes(self, flight: Flight) -> Bool { @last_frame().in_flight.has(flight) }

// One method often finishes before the other, and then stays as it ended.
pub fn Run.at(self, tick: Int) -> read Exchange { @frames[min(tick, @last_tick())] }

pub fn Run.events_at(self, tick: Int) -> List<Event> { @frames.get(tick)?.events else [] }

pub fn Run.flight(self, trip: Trip) -> Flight? {
  @flights.first_where(flight => flight.trip == trip)
}

// The trips on which this method met a mishap.
pub fn Run.struck_trips(self) -> List<Trip> {
  claim every trip: Trip {
    result.has(trip) == any flight in @flights { flight.trip == trip and flight.mishap is not none }
  }

  @flights.filter(flight => flight.mishap is not none).map(flight => flight.trip)
}

// The tick at which the sender has every ACK. Spare copies may still be crossing, and there's no
// finish if even one of those stops the run.
pub fn Run.finish_tick(self) -> Int? {
  if @stops() { none } else { @frames.count(frame => not frame.sender.is_done()) }
}

pub fn Run.timeout_ticks(self) -> List<Int> {
  @frames.filter_map(frame => if frame.events.any(event => event is :timed_out(_)) {
    Int(frame.now)
  } else {
    none
  })
}

// `resent` has a packet's number once for each extra copy. A resend is needless if an earlier copy
// of that packet wasn't lost.
pub data Tally { sent: Int = 0, resent: List<Size> = [], needless: Int = 0, discarded: Int = 0 }

pub spec fn is_needless(flight: Flight, flights: [Flight]) -> Bool {
  any earlier in flights { flight.repeats(earlier) and earlier.mishap != some(:lost) }
}

// Counts all that has happened up to and including this tick.
pub fn Run.tally(self, tick: Int) -> Tally {
  spec packets = @flights.filter(flight => flight.trip.leg == :packet and flight.departs <= tick)
  claim result.sent == packets.size
  claim result.resent
    == packets.filter(flight => flight.is_resend()).map(flight => flight.trip.number)
  claim result.needless == packets.count(flight => is_needless(flight, @flights))
  claim result.discarded == @frames.filter(frame => frame.now <= tick).sum(discard_count)

  var tally = Tally {}
  var got_through = Set<Size>()
  for at, flight in @flights {
    invariant tally.needless
      == @flights[..at]
        .filter(it => it.trip.leg == :packet and it.departs <= tick)
        .count(it => is_needless(it, @flights))
    invariant every n: Size {
      got_through.has(n) == any earlier in @flights[..at] {
        earlier.is_copy_of(n) and earlier.departs <= tick and earlier.mishap != some(:lost)
      }
    }

    if flight.trip.leg == :ack or flight.departs > tick { continue }
    number = flight.trip.number
    tally.sent += 1
    if flight.is_resend() { tally.resent.push(number) }
    if got_through.has(number) { tally.needless += 1 }
    if not flight.is_lost() { got_through.add(number) }
  }

  for frame in @frames {
    if frame.now <= tick { tally.discarded += discard_count(frame) }
  }

  tally
}

fn discard_count(frame: Exchange) -> Int {
  frame.events.count(event => event is :received(_, :discarded, _))
}

pub fn Run.final_tally(self) -> Tally {
  claim result.sent == @flights.count(flight => flight.trip.leg == :packet)
  claim result.resent
    == @flights.filter(flight => flight.is_resend()).map(flight => flight.trip.number)
  claim result.needless == @flights.count(flight => is_needless(flight, @flights))

  prove every flight in @flights { flight.departs <= @last_tick() }
  @tally(@last_tick())
}
