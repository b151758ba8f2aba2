// A scenario as it's kept in the page's address.
import ./link { Delay, Leg, Mishap, Mishaps, Trip }
import ./narrowing { NarrowSize, Narrowing }
import ./scenario { Scenario, longest_typed, most_mishaps }
import ./settings { Bits, Timeout, WindowSize }

// Each unit that the field counts takes at most three bytes.
const most_message_bytes = 3 * longest_typed

// This gives a list such as "packet-2-1-lost.ack-3-1-4", where the 4 is a delay.
pub fn write_mishaps(mishaps: Mishaps) -> Text { mishaps.map(write_mishap).join(".") }

fn write_mishap(trip: Trip, mishap: Mishap) -> Text {
  fate = match mishap {
    :lost => "lost"
    :delayed(ticks) => "{ticks}"
  }

  "{trip.leg.name}-{trip.number}-{trip.attempt}-{fate}"
}

fn read_mishap(text: Str) -> (Trip, Mishap)? {
  [leg, number, attempt, fate] = text.split('-').list() else return none
  trip = Trip {
    leg: try Leg.from_name(leg),
    number: try Size.of(try number.to_int()),
    attempt: try attempt.to_int(),
  }

  if trip.attempt < 1 { return none }
  (trip, if fate == "lost" { :lost } else { :delayed(try Delay.of(try fate.to_int())) })
}

// This gives "8-3" for a narrowing to 3 at tick 8.
pub fn write_narrowing(narrowing: Narrowing) -> Text { "{narrowing.tick}-{narrowing.size}" }

fn read_narrowing(text: Str) -> Narrowing? {
  (tick, some(size)) = text.cut('-') else return none
  Narrowing { tick: try tick.parse_digits(10), size: try NarrowSize.of(try size.parse_digits(10)) }
}

// This is true of all that can be typed in the message's field.
pub spec fn fits_field(message: Str) -> Bool {
  message.size <= most_message_bytes and not message.has('\n') and not message.has('\r')
}

spec fn without_line_breaks(text: [u8]) -> [u8] {
  text.filter(byte => byte != '\n').filter(byte => byte != '\r')
}

proof fn replacing_with_nothing_filters(text: [u8], unwanted: u8) {
  claim text.replace([unwanted], "") == text.filter(byte => byte != unwanted)

  if text.find_bytes([unwanted]) is some(at) {
    replacing_with_nothing_filters(text[at + 1..], unwanted)
    prove text == text[..at] + [unwanted] + text[at + 1..]
  }
}

// A link may have been edited or cut short, so any part that can't be read is left out.
pub fn read_scenario(
  message: Str,
  window: Str,
  timeout: Str,
  mishaps: Str,
  bits: Str = "",
  narrow: Str = "",
) -> Scenario {
  claim fits_field(result.message)
  claim if fits_field(message) { result.message == message }

  // Any other keeps its beginning, and falls short of the limit only to leave a character whole.
  spec wanted = without_line_breaks(message)
  claim wanted.starts_with(result.message)
  claim if wanted.size <= most_message_bytes {
    result.message.bytes == wanted
  } else {
    result.message.size >= most_message_bytes - 3
  }

  claim result.mishaps.size <= most_mishaps
  claim every size: WindowSize {
    if window == "{size}" { result.window == size }
  }

  claim every ticks: Timeout {
    if timeout == "{ticks}" { result.timeout == ticks }
  }

  claim every width: Bits {
    if bits == "{width}" { result.bits == width }
  }

  claim if result.bits is some(width) { bits.to_int() == width }

  claim every narrowing: Narrowing {
    if narrow == "{narrowing.tick}-{narrowing.size}" { result.narrowing == narrowing }
  }

  one_line = message.replace("\n", "").replace("\r", "")
  proof replacing_with_nothing_filters(message, '\n')
  proof replacing_with_nothing_filters(message.bytes.replace("\n", ""), '\r')
  var scenario = Scenario { message: one_line.first_bytes(most_message_bytes) }
  if window.to_int() is some(n) and WindowSize.of(n) is some(size) { scenario.window = size }
  if timeout.to_int() is some(n) and Timeout.of(n) is some(ticks) { scenario.timeout = ticks }
  if bits.to_int() is some(n) { scenario.bits = Bits.of(n) }
  scenario.narrowing = read_narrowing(narrow)
  for part in mishaps.split('.') {
    if read_mishap(part) is some((trip, mishap)) { _ = scenario.set_mishap(trip, mishap) }
  }

  scenario
}
