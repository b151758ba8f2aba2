// What the page calls things.
import ../rules/link { Flight, Mishap, Trip }

// A space would look like an empty packet.
pub fn visible(letter: Str) -> Text {
  if letter.is_blank() { "␣" } else { letter }
}

pub fn ticks(count: Int) -> Text { count.with_noun("tick", "ticks") }

pub fn trip_name(trip: Trip) -> Text {
  copy_note = if trip.attempt > 1 { " (copy {trip.attempt})" } else { "" }
  match trip.leg {
    :packet => "Packet {trip.number}{copy_note}"
    :ack => "Reply to packet {trip.number}{copy_note}"
  }
}

pub fn flight_name(flight: Flight) -> Text {
  match flight.cargo {
    :letter(_) => trip_name(flight.trip)
    :ack(number) => "ACK {number}"
  }
}

pub fn mishap_name(mishap: Mishap) -> Text {
  match mishap {
    :lost => "lost"
    :delayed(delay) => "{ticks(delay)} late"
  }
}

pub fn flight_description(flight: Flight) -> Text {
  fate = if flight.mishap is some(mishap) { ", {mishap_name(mishap)}" } else { "" }
  "{flight_name(flight)} at tick {flight.departs}{fate}"
}
