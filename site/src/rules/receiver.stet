// The receiving end. It never sees the message, only the packets that reach it.
import ./numbering
import ./settings { Settings }

// What became of a packet that arrived. `count` includes any held packets that it let through.
pub type Outcome = delivered(count: Int) | held | duplicate | discarded

pub type Receiver {
  pub readonly settings: Settings,
  pub readonly delivered: List<Text> = [],
  // These came early, and are waiting for a gap to be filled.
  pub readonly held: Map<Int, Text> = Map(),
}
  claim every number, _ in @held {
    @delivered.size < number < @delivered.size + window_size(@settings)
  }

pub fn Receiver.new(settings: Settings) -> Receiver { Receiver { settings } }

// How many packets a receiver would accept, counting from the first that it lacks.
pub fn window_size(settings: Settings) -> Int {
  match settings.method {
    :go_back_n => 1
    :selective_repeat => settings.window
  }
}

pub fn Receiver.has(self, number: Size) -> Bool { number < @delivered.size or @held.has(number) }

// The letter that the receiver has under this number, whether it's delivered or held.
pub spec fn Receiver.letter(self, number: Size) -> Text? {
  if number < @delivered.size { @delivered[number] } else { @held.get(number) }
}

// The packet that it takes one with this number for. It can't know where the message ends.
pub fn Receiver.identify(self, carried: Size) -> Size? {
  start = @delivered.size
  numbering.first_carrying(carried, start, start + window_size(@settings), @settings.bits)
}

pub fn Receiver.receive(edit self, number: Size, letter: Str) -> Outcome {
  spec fits = number < old @delivered.size + window_size(old @settings)
  spec is_kept = fits and not (old self).has(number)
  claim @settings == old @settings and @delivered.size >= old @delivered.size
  claim every n: Size {
    if n == number and is_kept { @letter(n) == letter } else { @letter(n) == (old self).letter(n) }
  }

  claim (result == :duplicate) == (old self).has(number)
  claim (result == :discarded) == not fits

  expected = @delivered.size
  if @has(number) { return :duplicate }
  if number >= expected + window_size(@settings) { return :discarded }
  if number > expected {
    @held[number] = letter
    return :held
  }

  @delivered.push(letter)
  while @held.swap_remove(@delivered.size) is some(next) {
    invariant every n in expected + 1..@delivered.size { (old @held).get(n) == @delivered[n] }
    invariant every n: Int {
      @held.get(n) == if n < @delivered.size { none } else { (old @held).get(n) }
    }

    @delivered.push(next)
  }

  :delivered(@delivered.size - expected)
}

// The ACK that answers a packet that has just come. Go-back-N names the last packet that it has
// in order, and so says nothing until it has the first.
pub fn Receiver.reply_to(self, number: Size) -> Size? {
  // An ACK never vouches for a packet that the receiver lacks.
  claim if result is some(ack) { @has(ack) }

  match @settings.method {
    :go_back_n => Size.of(@delivered.size - 1)
    :selective_repeat => if @has(number) { number } else { none }
  }
}
