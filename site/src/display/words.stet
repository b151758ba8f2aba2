// What the page calls things.
import ../rules/link { Flight, Mishap, Trip }
import ../rules/numbering
import ../rules/settings { Bits }

// A space would look like an empty packet.
pub fn visible(letter: Str) -> Text {
  if letter.is_blank() { "␣" } else { letter }
}

pub fn ticks(count: Int) -> Text { count.with_noun("tick", "ticks") }

// A packet's place in the message, with the number that it carries if that differs.
pub fn numbered(number: Size, bits: Bits?) -> Text {
  carried = numbering.carried(number, bits)
  if carried == number { "{number}" } else { "{number} (number {carried})" }
}

pub fn trip_name(trip: Trip, bits: Bits? = none) -> Text {
  copy_note = if trip.attempt > 1 { " (copy {trip.attempt})" } else { "" }
  match trip.leg {
    :packet => "Packet {numbered(trip.number, bits)}{copy_note}"
    :ack => "Reply to packet {numbered(trip.number, bits)}{copy_note}"
  }
}

pub fn flight_name(flight: Flight, bits: Bits? = none) -> Text {
  match flight.cargo {
    :letter(_) => trip_name(flight.trip, bits: bits)
    :ack(number) => "ACK {numbered(number, bits)}"
  }
}

pub fn mishap_name(mishap: Mishap) -> Text {
  match mishap {
    :lost => "lost"
    :delayed(delay) => "{ticks(delay)} late"
  }
}

pub fn flight_description(flight: Flight, bits: Bits?) -> Text {
  fate = if flight.mishap is some(mishap) { ", {mishap_name(mishap)}" } else { "" }
  "{flight_name(flight, bits: bits)} at tick {flight.departs}{fate}"
}
