// A whole exchange, worked out in advance and kept tick by tick, so that it can be rewound.
import ./exchange { Event, Exchange, sender_stays_close }
import ./link { Flight, Mishaps, Trip }
import ./settings { Settings }

pub type Run {
  pub readonly settings: Settings,
  // Frame t is the exchange at tick t.
  pub readonly frames: List<Exchange>,
  // Every packet and ACK is here, in the order in which they left.
  pub readonly flights: List<Flight>,
}
  claim not @frames.is_empty()

pub fn Run.new(letters: List<Text>, settings: Settings, mishaps: Mishaps) -> Run {
  claim result.settings == settings
  claim every frame in result.frames {
    frame.letters == letters and frame.sender.settings == settings
  }

  claim result.frames[result.frames.size - 1].is_over()
  claim result.frames[result.frames.size - 1].receiver.delivered == letters

  var exchange = Exchange(letters, settings, mishaps)
  var frames: List<Exchange> = [exchange]

  // Each mishap strikes one trip, so sooner or later the link runs out of them and this ends.
  while not exchange.is_over() {
    exchange.tick(mishaps)
    frames.push(exchange)
  }

  proof sender_stays_close(exchange)
  flights = frames.flat_map(frame => frame.in_flight.filter(flight => flight.departs == frame.now))
  Run { settings, frames, flights }
}

// The tick at which the link falls silent.
pub fn Run.last_tick(self) -> Int { @frames.size - 1 }

// One method often finishes before the other, and then stays as it ended.
pub fn Run.at(self, tick: Int) -> read Exchange { @frames[min(tick, @last_tick())] }

pub fn Run.events_at(self, tick: Int) -> List<Event> { @frames.get(tick)?.events else [] }

pub fn Run.flight(self, trip: Trip) -> Flight? {
  @flights.first_where(flight => flight.trip == trip)
}

// The tick at which the sender has every ACK. Spare copies may still be crossing.
pub fn Run.finish_tick(self) -> Int { @frames.count(frame => not frame.sender.is_done()) }

pub fn Run.timeout_ticks(self) -> List<Int> {
  @frames.filter_map(frame => if frame.events.any(event => event is :timed_out(_)) {
    Int(frame.now)
  } else {
    none
  })
}

// `resent` has a packet's number once for each extra copy. A resend is needless if an earlier copy
// of that packet wasn't lost.
pub data Tally { sent: Int = 0, resent: List<Size> = [], needless: Int = 0, discarded: Int = 0 }

// Counts all that has happened up to and including this tick.
pub fn Run.tally(self, tick: Int) -> Tally {
  var tally = Tally {}
  var got_through = Set<Size>()
  for flight in @flights {
    if flight.trip.leg == :ack or flight.departs > tick { continue }
    number = flight.trip.number
    tally.sent += 1
    if flight.is_resend() { tally.resent.push(number) }
    if got_through.has(number) { tally.needless += 1 }
    if not flight.is_lost() { got_through.add(number) }
  }

  for frame in @frames {
    if frame.now > tick { break }
    tally.discarded += frame.events.count(event => event is :received(_, :discarded, _))
  }

  tally
}

pub fn Run.final_tally(self) -> Tally { @tally(@last_tick()) }
