// What the page calls things.
import ../rules/link { Flight, Mishap, Trip }
import ../rules/numbering
import ../rules/settings { Bits }
import ./buffer { Cell }

// A space would look like an empty packet.
pub fn visible(letter: Str) -> Text {
  if letter.is_blank() { "␣" } else { letter }
}

pub fn ticks(count: Int) -> Text { count.with_noun("tick", "ticks") }

// Mishaps and tips name a packet by its place in the message alone. They pass this for the bits.
pub const place_only: Bits? = none

// A packet's place in the message, with the number that it carries if that differs.
pub fn numbered(number: Size, bits: Bits?) -> Text {
  carried = numbering.carried(number, bits)
  if carried == number { "{number}" } else { "{number} (number {carried})" }
}

pub fn trip_name(trip: Trip, bits: Bits?) -> Text {
  copy_note = if trip.attempt > 1 { " (copy {trip.attempt})" } else { "" }
  match trip.leg {
    :packet => "Packet {numbered(trip.number, bits)}{copy_note}"
    :ack => "Reply to packet {numbered(trip.number, bits)}{copy_note}"
  }
}

pub fn flight_name(flight: Flight, bits: Bits?) -> Text {
  match flight.cargo {
    :letter(_) => trip_name(flight.trip, bits)
    :ack(number) => "ACK {numbered(number, bits)}"
  }
}

pub fn mishap_name(mishap: Mishap) -> Text {
  match mishap {
    :lost => "lost"
    :delayed(delay) => "{ticks(delay)} late"
  }
}

pub fn flight_description(flight: Flight, bits: Bits?) -> Text {
  fate = if flight.mishap is some(mishap) { ", {mishap_name(mishap)}" } else { "" }
  "{flight_name(flight, bits)} at tick {flight.departs}{fate}"
}

pub fn cell_name(cell: Cell, bits: Bits?) -> Text {
  "Packet {numbered(cell.number, bits)}: {cell.state.meaning}"
}

pub fn cell_description(cell: Cell, bits: Bits?) -> Text {
  name = cell_name(cell, bits)
  if cell.state == :missing { return name }
  if cell.letter.is_blank() { "{name}, space" } else { "{name}, letter {cell.letter}" }
}
