// Sequence numbers that wrap. Everywhere else, a packet's number counts from the message's start.
import ./settings { Bits, Method, Settings }

fn count(bits: Bits) -> Int { 1 << bits }

pub spec fn are_alike(a: Int, b: Int, bits: Bits?) -> Bool {
  match bits {
    none => a == b
    some(1) => a % 2 == b % 2
    some(2) => a % 4 == b % 4
    some(3) => a % 8 == b % 8
    some(_) => a % 16 == b % 16
  }
}

pub proof fn alike_packets_share_a_number(a: Size, bits: Bits?) {
  claim every b: Size {
    (carried(a, bits) == carried(b, bits)) == are_alike(a, b, bits)
  }
}

// The number that this packet, or its ACK, has on the link.
pub fn carried(number: Size, bits: Bits?) -> Size {
  if bits is some(width) { number % count(width) } else { number }
}

// The first packet, from `start` to just before `end`, that carries this number.
pub fn first_carrying(wanted: Size, start: Size, end: Size, bits: Bits?) -> Size? {
  claim if result is some(found) { start <= found < end and carried(found, bits) == wanted }
  claim every number in start..(result else end) { carried(number, bits) != wanted }

  for number in start..end {
    if carried(number, bits) == wanted { return number }
  }

  none
}

pub fn largest_safe_window(method: Method, bits: Bits) -> Int {
  match method {
    :go_back_n => count(bits) - 1
    :selective_repeat => count(bits) / 2
  }
}

pub fn is_safe(settings: Settings) -> Bool {
  bits = settings.bits else return true
  settings.window <= largest_safe_window(settings.method, bits)
}
