import ./link { Mishap }
import ./settings { Method }

// Sends "abc" through a window of 3, with one mishap, and stops at the given tick.
fn exchange_at(now: Int, method: Method, trip: Trip, mishap: Mishap) -> Exchange {
  var mishaps = Mishaps()
  mishaps[trip] = mishap
  var exchange =
    Exchange(["a", "b", "c"], Settings { method, window: 3, timeout: 10 }, mishaps, none)
  for _ in 0..now { exchange.tick(mishaps, none) }
  exchange
}

test "nothing is delivered past a lost packet until it's resent" {
  second = Trip { leg: :packet, number: 1 }
  expect exchange_at(14, :selective_repeat, second, :lost).delivered_text() == "a"
  expect exchange_at(15, :selective_repeat, second, :lost).delivered_text() == "abc"
  expect exchange_at(21, :go_back_n, second, :lost).delivered_text() == "a"
  expect exchange_at(22, :go_back_n, second, :lost).delivered_text() == "ab"
}

test "a delayed packet is overtaken, and the text still comes out in order" {
  first = Trip { leg: :packet, number: 0 }
  expect exchange_at(6, :selective_repeat, first, :delayed(3)).delivered_text() == ""
  expect exchange_at(7, :selective_repeat, first, :delayed(3)).delivered_text() == "abc"
  expect exchange_at(7, :go_back_n, first, :delayed(3)).delivered_text() == "a"
}

test "an ACK that comes just as the timer runs out is in time" {
  ack = Trip { leg: :ack, number: 0 }
  expect exchange_at(10, :selective_repeat, ack, :delayed(2)).is_over()
  expect exchange_at(10, :selective_repeat, ack, :delayed(3)).events.has(:timed_out([0]))
}
