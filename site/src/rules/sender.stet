// The sending end, which decides what to send and when. Packets are numbered from 0.
import ./numbering
import ./settings { Settings, WindowSize }

// An overdue packet has timed out, and is waiting for its turn to be sent again.
pub type Status = unsent | waiting | overdue | acknowledged

// What the sender knows about one packet. `sent_at` is when its latest copy left.
pub data Slot { status: Status = :unsent, attempts: Int = 0, sent_at: Int = 0 }

pub fn Slot.is_outstanding(self) -> Bool { @status is :waiting | :overdue }

pub type Sender {
  pub readonly settings: Settings,
  // It starts as the chosen window, which is `settings.window`, and a narrowing makes it smaller.
  pub readonly current_window: WindowSize,
  pub readonly slots: List<Slot>,
  // The window begins at `base`, the oldest packet that isn't acknowledged.
  pub readonly base: Size = 0,
  // This is the first packet that has never been sent.
  pub readonly next: Size = 0,
  // Go-back-N's one timer counts from here. Selective repeat times each packet from its `sent_at`.
  pub readonly shared_timer_start: Int = 0,
}
  claim @base <= @next <= @slots.size
  // The sender never exceeds its window: every packet that's out is inside the current one.
  claim every n, slot in @slots {
    if slot.is_outstanding() { n < @base + @current_window }
  }
  // The chosen window limits the current one, and all that has been sent from `base` on.
  claim @next - @base <= @settings.window and @current_window <= @settings.window
  // Each slot agrees with `base` and `next`, and with its own count of copies.
  claim every n in 0..@base { @slots[n].status == :acknowledged }
  claim if @base < @slots.size { @slots[@base].status != :acknowledged }
  claim every n, slot in @slots { (slot.status == :unsent) == (n >= @next) }
  claim every slot in @slots {
    if slot.status == :unsent { slot.attempts == 0 } else { slot.attempts >= 1 }
  }

pub fn Sender.new(settings: Settings, packet_count: Size) -> Sender {
  Sender { settings, current_window: settings.window, slots: List.filled(packet_count, Slot {}) }
}

pub fn Sender.is_done(self) -> Bool { @base == @slots.size }

// How many packets are out: sent at least once, and not yet acknowledged.
pub fn Sender.outstanding_count(self) -> Int {
  claim result == @slots.count(slot => slot.attempts > 0 and slot.status != :acknowledged)
  claim result <= @current_window

  @slots.count(slot => slot.is_outstanding())
}

// When the timer that covers this packet was last started.
pub fn Sender.timer_start(self, number: Size) -> Int {
  match @settings.method {
    :go_back_n => @shared_timer_start
    :selective_repeat => @slots[number].sent_at
  }
}

// The packet that it takes an ACK with this number to be for.
pub fn Sender.identify(self, carried: Size) -> Size? {
  numbering.first_carrying(carried, @base, @next, @settings.bits)
}

// Takes in an ACK. Go-back-N's are cumulative, so one covers every earlier packet too.
pub fn Sender.acknowledge(edit self, number: Size, now: Int) {
  require number < @next
  claim @settings == old @settings and @next == old @next and @slots.size == old @slots.size
  claim @current_window == old @current_window
  claim every n, slot in old @slots {
    is_covered = n == number or (n < number and @settings.method == :go_back_n)
    @slots[n] == if is_covered { Slot { ..slot, status: :acknowledged } } else { slot }
  }

  claim @shared_timer_start == if @base > old @base { now } else { old @shared_timer_start }

  first = match @settings.method {
    :go_back_n => 0
    :selective_repeat => number
  }

  for n in first..=number { @slots[n].status = :acknowledged }

  while @base < @next and @slots[@base].status == :acknowledged {
    @base += 1
    @shared_timer_start = now
  }
}

// The two timeout rules, as a textbook gives them.
pub spec fn Sender.rule_calls_for(self, number: Int, now: Int) -> Bool {
  slot = @slots.get(number) else return false
  if slot.status == :unsent or slot.status == :acknowledged { return false }
  match @settings.method {
    :go_back_n => now >= @shared_timer_start + @settings.timeout
    :selective_repeat => now >= slot.sent_at + @settings.timeout
  }
}

pub spec fn Sender.owes_resend(self, number: Int, now: Int) -> Bool {
  @rule_calls_for(number, now) or @slots.get(number)?.status == :overdue
}

// Marks each packet whose timer has run out as overdue, and returns their numbers.
pub fn Sender.check_timers(edit self, now: Int) -> List<Size> {
  claim identical(self, Sender { ..old self, slots: @slots }) and @slots.size == old @slots.size
  claim every n: Size { result.has(n) == (old self).rule_calls_for(n, now) }
  claim every n, slot in old @slots {
    @slots[n] == if result.has(n) { Slot { ..slot, status: :overdue } } else { slot }
  }

  var expired = List<Size>()
  for n in @base..@next {
    if @slots[n].is_outstanding() and now - @timer_start(n) >= @settings.timeout { expired.push(n) }
  }

  for n in expired { @slots[n].status = :overdue }
  expired
}

// A packet that's out can't be called back, so the window closes no further than the last of those.
// It then has no room for a new one.
pub fn Sender.narrow(edit self, size: WindowSize) {
  require size <= @current_window
  claim identical(self, Sender { ..old self, current_window: @current_window })
  claim size <= @current_window <= old @current_window
  claim @current_window == size or @ends_at_outstanding_packet()

  last = @slots.find_last_where(slot => slot.is_outstanding()) else @base
  @current_window = max(size, last + 1 - @base)
}

// The window couldn't be any narrower without leaving out a packet that has no ACK.
pub spec fn Sender.ends_at_outstanding_packet(self) -> Bool {
  @slots.get(@base + @current_window - 1) is some(slot) and slot.is_outstanding()
}

// The oldest overdue packet goes first, and otherwise a new one if the window has room.
fn Sender.choose(self) -> Size? {
  if @slots.find_where(slot => slot.status == :overdue) is some(number) { return number }
  if @next < min(@base + @current_window, @slots.size) { @next } else { none }
}

// Returns the number of the packet to put on the link, if there's one to send.
pub fn Sender.send(edit self, now: Int) -> Size? {
  claim @settings == old @settings and @base == old @base and @slots.size == old @slots.size
  claim @current_window == old @current_window
  claim if result is some(number) { (old @slots)[number].status is :unsent | :overdue }
  claim every n, slot in old @slots {
    if result == n {
      @slots[n].status == :waiting
        and @slots[n].sent_at == now
        and @slots[n].attempts == slot.attempts + 1
    } else {
      @slots[n] == slot
    }
  }

  claim @shared_timer_start == if result == @base { now } else { old @shared_timer_start }

  // The sender is idle only when it has to be.
  claim if result is none {
    @next >= min(@base + @current_window, @slots.size)
      and every slot in @slots { slot.status != :overdue }
  }

  number = try @choose()
  @slots[number] = Slot { status: :waiting, attempts: @slots[number].attempts + 1, sent_at: now }
  if number == @next { @next += 1 }
  if number == @base { @shared_timer_start = now }
  number
}
