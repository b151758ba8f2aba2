import ./settings { Method }

// Packets 0, 1 and 2 of five have left at ticks 0, 1 and 2, which fills the window.
fn with_full_window(method: Method) -> Sender {
  var sender = Sender(Settings { method, window: 3, timeout: 10 }, 5)
  for now in 0..3 { _ = sender.send(now) }
  sender
}

test "a full window stops the sender until its oldest packet is acknowledged" (method: Method) {
  var sender = with_full_window(method)
  expect sender.send(3) is none
  sender.acknowledge(0, 8)
  expect sender.send(8) == 3
  expect sender.send(9) is none
}

test "an ACK covers the earlier packets in go-back-N" {
  var sender = with_full_window(:go_back_n)
  sender.acknowledge(1, 9)
  expect sender.base == 2
}

test "an ACK covers just its own packet in selective repeat" {
  var sender = with_full_window(:selective_repeat)
  sender.acknowledge(1, 9)
  expect sender.base == 0
  expect sender.send(9) is none
  sender.acknowledge(0, 10)
  expect sender.base == 2
}

test "go-back-N's timer calls for the whole window, oldest first" {
  var sender = with_full_window(:go_back_n)
  expect sender.check_timers(9) == []
  expect sender.check_timers(10) == [0, 1, 2]
  for n in 0..3 { expect sender.send(10 + n) == n }
  expect sender.send(13) is none
}

test "go-back-N's timer starts again when the window slides, but not at a repeated ACK" {
  var sender = with_full_window(:go_back_n)
  sender.acknowledge(0, 8)
  sender.acknowledge(0, 10)
  expect sender.check_timers(17) == []
  expect sender.check_timers(18) == [1, 2]
}

test "selective repeat times each packet by itself" {
  var sender = with_full_window(:selective_repeat)
  sender.acknowledge(1, 9)
  expect sender.check_timers(10) == [0]
  expect sender.send(10) == 0
  expect sender.check_timers(11) == []
  expect sender.check_timers(12) == [2]
}

test "an overdue packet isn't resent if its ACK comes before its turn" {
  var sender = with_full_window(:go_back_n)
  _ = sender.check_timers(10)
  expect sender.send(10) == 0
  sender.acknowledge(1, 11)
  expect sender.send(11) == 2
}

test "an ACK is matched from the oldest unacknowledged packet to the highest sent" (
  method: Method,
) {
  var sender = Sender(Settings { method, window: 3, timeout: 10, bits: 1 }, 5)
  for now in 0..3 { _ = sender.send(now) }
  expect sender.identify(0) == 0
  for number in 0..2 { sender.acknowledge(number, 9) }
  expect sender.identify(0) == 2 and sender.identify(1) is none
  _ = sender.send(9)
  expect sender.identify(1) == 3
}

test "a narrowed window covers what's out, and lets nothing new leave until there's room" (
  method: Method,
) {
  var sender = with_full_window(method)
  for number in 0..3 {
    sender.narrow(1)
    expect sender.current_window == 3 - number and sender.send(8 + number) is none
    sender.acknowledge(number, 8 + number)
  }

  expect sender.send(10) == 3 and sender.send(11) is none
}

test "only a packet that has no ACK holds selective repeat's window open" {
  var sender = with_full_window(:selective_repeat)
  sender.acknowledge(1, 9)
  sender.narrow(1)
  expect sender.current_window == 3
  sender.acknowledge(2, 10)
  sender.narrow(1)
  expect sender.current_window == 1 and sender.send(10) is none
}

test "packets that were out at a narrowing are still resent" {
  var sender = with_full_window(:go_back_n)
  sender.narrow(1)
  expect sender.check_timers(10) == [0, 1, 2]
  for n in 0..3 { expect sender.send(10 + n) == n }
}
