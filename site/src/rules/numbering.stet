// Sequence numbers that wrap. Everywhere else, a packet's number counts from the message's start.
import ./settings { Bits, Method, Settings }

pub fn count(bits: Bits) -> Int { 1 << bits }

// The number that this packet, or its ACK, has on the link.
pub fn carried(number: Size, bits: Bits?) -> Size {
  if bits is some(width) { number % count(width) } else { number }
}

// The first packet, from `start` to just before `end`, that carries this number.
pub fn first_carrying(wanted: Size, start: Size, end: Size, bits: Bits?) -> Size? {
  for number in start..end {
    if carried(number, bits) == wanted { return number }
  }

  none
}

pub fn largest_safe_window(method: Method, bits: Bits) -> Int {
  match method {
    :go_back_n => count(bits) - 1
    :selective_repeat => count(bits) / 2
  }
}

pub fn is_safe(settings: Settings) -> Bool {
  bits = settings.bits else return true
  settings.window <= largest_safe_window(settings.method, bits)
}
