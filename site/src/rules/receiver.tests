import ./settings { Method }

fn receiver_for(method: Method) -> Receiver {
  Receiver(Settings { method, window: 3, timeout: 10 })
}

test "go-back-N discards an early packet, and repeats its last ACK" {
  var receiver = receiver_for(:go_back_n)
  expect receiver.receive(1, "b") == :discarded
  expect receiver.reply_to(1) is none
  expect receiver.receive(0, "a") == :delivered(1)
  expect receiver.receive(2, "c") == :discarded
  expect receiver.reply_to(2) == 0
  expect receiver.delivered == ["a"]
}

test "selective repeat holds early packets until the gap is filled" {
  var receiver = receiver_for(:selective_repeat)
  expect receiver.receive(2, "c") == :held
  expect receiver.reply_to(2) == 2
  expect receiver.receive(1, "b") == :held
  expect receiver.delivered.is_empty()
  expect receiver.receive(0, "a") == :delivered(3)
  expect receiver.delivered == ["a", "b", "c"]
}

test "selective repeat neither keeps nor acknowledges a packet beyond its window" {
  var receiver = receiver_for(:selective_repeat)
  expect receiver.receive(3, "d") == :discarded
  expect receiver.reply_to(3) is none
}

test "a second copy is acknowledged, but isn't delivered" (method: Method) {
  var receiver = receiver_for(method)
  _ = receiver.receive(0, "a")
  expect receiver.receive(0, "a") == :duplicate
  expect receiver.reply_to(0) == 0
  expect receiver.delivered == ["a"]
}

test "a packet is taken for the first in the receiver's window that has its number" {
  var selecting = Receiver(Settings { method: :selective_repeat, window: 3, timeout: 10, bits: 1 })
  _ = selecting.receive(0, "a")
  _ = selecting.receive(2, "c")
  expect selecting.identify(1) == 1 and selecting.identify(0) == 2

  var going_back = Receiver(Settings { ..selecting.settings, method: :go_back_n })
  _ = going_back.receive(0, "a")
  expect going_back.identify(1) == 1 and going_back.identify(0) is none
}
