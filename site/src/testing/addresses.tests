// The scenarios that page tests in several files open, or add to.

// Nothing goes wrong, and both methods finish at tick 27.
pub const no_mishaps = "/?message=Packet%20storm"

// This is the classic case that the page opens with. Go-back-N finishes at tick 44, and selective
// repeat at 37.
pub const lost_packet = "/?message=Packet%20storm&mishaps=packet-2-1-lost"

// This is the classic case, as the page writes it. Go-back-N finishes at tick 28, and selective
// repeat stops at 14.
pub const too_few_numbers =
  "/?message=Encore&window=3&timeout=10&bits=2&mishaps=ack-0-1-lost.ack-1-1-lost.ack-2-1-lost"
