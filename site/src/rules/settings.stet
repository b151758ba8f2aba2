// What the two ends agree on before the first packet leaves.

pub const largest_window = 8
pub const shortest_timeout = 5
pub const longest_timeout = 20
pub const most_bits = 4

pub table Method   | title: Str         | in_sentence: Str {
  go_back_n        | "Go-back-N"        | "go-back-N"
  selective_repeat | "Selective repeat" | "selective repeat"
}

// How many packets may be unacknowledged at once.
pub type WindowSize = Int where 1 <= it <= largest_window

// How many ticks a timer runs for.
pub type Timeout = Int where shortest_timeout <= it <= longest_timeout

// How wide a sequence number is. Where it's none, numbers are unlimited.
pub type Bits = Int where 1 <= it <= most_bits

// `window` is the one that the student chose. A narrowing changes only the sender's current one.
pub data Settings { method: Method, window: WindowSize, timeout: Timeout, bits: Bits? = none }
