// The unreliable link. Nothing on it is random: it does only what the student's mishaps say.
import ./settings { Method }

pub const crossing_ticks = 4
pub const round_trip_ticks = 2 * crossing_ticks

pub type Leg = packet | ack

// Names one crossing in a way that means the same under both methods. An ACK is named after the
// copy of the packet that it answers, since the number that it carries depends on the method.
// A packet's first copy is attempt 1.
pub data Trip { leg: Leg, number: Size, attempt: Int = 1 }

pub type Delay = Int where 1 <= it <= round_trip_ticks
pub type Mishap = lost | delayed(ticks: Delay)
pub type Mishaps = Map<Trip, Mishap>

// A packet carries a letter, and an ACK carries the number that it acknowledges.
pub type Cargo = letter(Text) | ack(Size)

pub data Flight { trip: Trip, cargo: Cargo, departs: Size, mishap: Mishap? }

pub fn launch(trip: Trip, take cargo: Cargo, now: Size, mishaps: Mishaps) -> Flight {
  Flight { trip, cargo, departs: now, mishap: mishaps.get(trip) }
}

pub fn Flight.is_lost(self) -> Bool { @mishap is some(:lost) }

// The packet that it is, or that it acknowledges.
pub fn Flight.number(self) -> Size {
  if @cargo is :ack(number) { number } else { @trip.number }
}

pub fn Flight.is_resend(self) -> Bool { @trip.leg == :packet and @trip.attempt > 1 }

// The tick at which it leaves the link. One that's lost gets halfway.
pub fn Flight.ends(self) -> Int {
  claim result > @departs
  claim never panics

  match @mishap {
    none => @departs + crossing_ticks
    some(:lost) => @departs + crossing_ticks / 2
    some(:delayed(ticks)) => @departs + crossing_ticks + ticks
  }
}

pub spec fn Flight.is_copy_of(self, number: Int) -> Bool {
  @trip.leg == :packet and @trip.number == number
}

// Both are copies of one packet, and this one left later.
pub spec fn Flight.repeats(self, earlier: Flight) -> Bool {
  @trip.leg == :packet and earlier.is_copy_of(@trip.number) and earlier.departs < @departs
}

// What a mishap means: one that's lost never arrives, and a delay is added to the crossing.
pub spec fn Flight.has_arrived(self, now: Int) -> Bool {
  delay = if @mishap is some(:delayed(ticks)) { Int(ticks) } else { 0 }
  @mishap != some(:lost) and now - @departs >= crossing_ticks + delay
}

// It's a copy of this packet, and it has reached the receiver by now.
pub spec fn Flight.brings(self, number: Int, now: Int) -> Bool {
  @is_copy_of(number) and @has_arrived(now)
}

// It's an ACK that covers this packet, and it has reached the sender by now.
pub spec fn Flight.acknowledges(self, number: Int, method: Method, now: Int) -> Bool {
  :ack(named) = @cargo else return false
  is_covered = number == named or (number < named and method == :go_back_n)
  is_covered and @has_arrived(now)
}

// They're in the order in which they left, and no two packets left at the same tick.
pub spec fn are_in_order(flights: [Flight]) -> Bool {
  every j, later in flights {
    every i in 0..j {
      earlier = flights[i]
      earlier.departs < later.departs
        or (earlier.departs == later.departs
          and (earlier.trip.leg == :ack or later.trip.leg == :ack))
    }
  }
}
