// A scenario as it's kept in the page's address.
import ./link { Delay, Leg, Mishap, Mishaps, Trip }
import ./narrowing { NarrowSize, Narrowing }
import ./scenario { Scenario, longest_typed, most_mishaps }
import ./settings { Bits, Timeout, WindowSize }

// Each unit that the field counts takes at most three bytes.
const most_message_bytes = 3 * longest_typed

// An address's parts, decoded but not yet read. One that it leaves out is empty.
pub data Query {
  message: Text,
  window: Text = "",
  timeout: Text = "",
  bits: Text = "",
  mishaps: Text = "",
  narrow: Text = "",
}

// `part` looks one up by its name. An address with no message has no scenario.
pub fn find_query(part: fn(Str) -> Text?) -> Query? {
  Query {
    message: try part("message"),
    window: part("window") else "",
    timeout: part("timeout") else "",
    bits: part("bits") else "",
    mishaps: part("mishaps") else "",
    narrow: part("narrow") else "",
  }
}

pub fn write_scenario(scenario: Scenario) -> Href {
  Scenario { message, window, timeout, bits, mishaps, narrowing } = scenario
  var written: Href = "?message={message}&window={window}&timeout={timeout}"
  if bits is some(width) { written = "{written}&bits={width}" }
  written = "{written}&mishaps={write_mishaps(mishaps)}"
  if narrowing is some(it) { written = "{written}&narrow={write_narrowing(it)}" }
  written
}

// This gives a list such as "packet-2-1-lost.ack-3-1-4", where the 4 is a delay.
pub fn write_mishaps(mishaps: Mishaps) -> Text { mishaps.map(write_mishap).join(".") }

fn write_mishap(trip: Trip, mishap: Mishap) -> Text {
  fate = match mishap {
    :lost => "lost"
    :delayed(ticks) => "{ticks}"
  }

  "{trip.leg.name}-{trip.number}-{trip.attempt}-{fate}"
}

fn read_mishap(text: Str) -> (Trip, Mishap)? {
  [leg, number, attempt, fate] = text.split('-').list() else return none
  trip = Trip {
    leg: try Leg.from_name(leg),
    number: try Size.of(try number.to_int()),
    attempt: try attempt.to_int(),
  }

  if trip.attempt < 1 { return none }
  (trip, if fate == "lost" { :lost } else { :delayed(try Delay.of(try fate.to_int())) })
}

// This gives "8-3" for a narrowing to 3 at tick 8.
pub fn write_narrowing(narrowing: Narrowing) -> Text { "{narrowing.tick}-{narrowing.size}" }

fn read_narrowing(text: Str) -> Narrowing? {
  (tick, some(size)) = text.cut('-') else return none
  Narrowing { tick: try tick.parse_digits(10), size: try NarrowSize.of(try size.parse_digits(10)) }
}

// This is true of all that can be typed in the message's field.
pub spec fn fits_field(message: Str) -> Bool {
  message.size <= most_message_bytes and not message.has('\n') and not message.has('\r')
}

spec fn without_line_breaks(text: [u8]) -> [u8] {
  text.filter(byte => byte != '\n').filter(byte => byte != '\r')
}

proof fn replacing_with_nothing_filters(text: [u8], unwanted: u8) {
  claim text.replace([unwanted], "") == text.filter(byte => byte != unwanted)

  if text.find_bytes([unwanted]) is some(at) {
    replacing_with_nothing_filters(text[at + 1..], unwanted)
    prove text == text[..at] + [unwanted] + text[at + 1..]
  }
}

// An address may have been edited or cut short, so any part that can't be read is left out.
pub fn read_scenario(query: Query) -> Scenario {
  claim fits_field(result.message)
  claim if fits_field(query.message) { result.message == query.message }

  // Any other keeps its beginning, and falls short of the limit only to leave a character whole.
  spec wanted = without_line_breaks(query.message)
  claim wanted.starts_with(result.message)
  claim if wanted.size <= most_message_bytes {
    result.message.bytes == wanted
  } else {
    result.message.size >= most_message_bytes - 3
  }

  claim result.mishaps.size <= most_mishaps
  claim every size: WindowSize {
    if query.window == "{size}" { result.window == size }
  }

  claim every ticks: Timeout {
    if query.timeout == "{ticks}" { result.timeout == ticks }
  }

  claim every width: Bits {
    if query.bits == "{width}" { result.bits == width }
  }

  claim if result.bits is some(width) { query.bits.to_int() == width }

  claim every narrowing: Narrowing {
    if query.narrow == "{narrowing.tick}-{narrowing.size}" { result.narrowing == narrowing }
  }

  one_line = query.message.replace("\n", "").replace("\r", "")
  proof replacing_with_nothing_filters(query.message, '\n')
  proof replacing_with_nothing_filters(query.message.bytes.replace("\n", ""), '\r')
  var scenario = Scenario { message: one_line.first_bytes(most_message_bytes) }
  if query.window.to_int() is some(n) and WindowSize.of(n) is some(size) { scenario.window = size }
  if query.timeout.to_int() is some(n) and Timeout.of(n) is some(ticks) { scenario.timeout = ticks }
  if query.bits.to_int() is some(n) { scenario.bits = Bits.of(n) }
  scenario.narrowing = read_narrowing(query.narrow)
  for part in query.mishaps.split('.') {
    if read_mishap(part) is some((trip, mishap)) { _ = scenario.set_mishap(trip, mishap) }
  }

  scenario
}
