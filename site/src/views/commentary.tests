import test_tabs { BrowserTab, css, open_tab }

with test_tabs

fn told_at(tab: BrowserTab, method: Method, tick: Int) -> Text {
  tab.type("Time", "{tick}")
  tab.texts(css(".commentary.{method.name} span")).join(" ")
}

test "the commentary follows go-back-N through a loss" {
  tab = open_tab("/")
  expect told_at(tab, :go_back_n, 2) == "Packet 2 is sent."
  expect told_at(tab, :go_back_n, 3)
    == "Packet 3 is sent. The window is now full, so the sender has to wait."
  expect told_at(tab, :go_back_n, 4).ends_with("Packet 2 is lost, and neither end is told.")
  expect told_at(tab, :go_back_n, 7)
    == "Packet 3 arrives out of order and is discarded. ACK 1 goes back."
  expect told_at(tab, :go_back_n, 11) == "ACK 1 tells the sender nothing new."
  expect told_at(tab, :go_back_n, 19)
    == "Timeout! The sender goes back to resend packets 2 to 5. Packet 2 is resent."
}

test "the commentary follows selective repeat through a loss" {
  tab = open_tab("/")
  expect told_at(tab, :selective_repeat, 7)
    == "Packet 3 arrives out of order and is held. ACK 3 goes back."
  expect told_at(tab, :selective_repeat, 11).starts_with("ACK 3 stops its packet's timer")
  expect told_at(tab, :selective_repeat, 12).contains("Timeout! Packet 2 still has no ACK.")
  expect told_at(tab, :selective_repeat, 16).contains("so 4 letters are delivered at once")
  expect told_at(tab, :selective_repeat, 20) == "ACK 2 slides the window by 4. Packet 6 is sent."
  expect told_at(tab, :selective_repeat, 44).ends_with("The whole message is acknowledged.")
  expect tab.texts(css(".when")) == ["Tick 44", "Tick 37"]
}

test "the commentary tells of a spare copy, and of its needless ACK" {
  tab = open_tab("/?message=a&timeout=5")
  for method in Method.all {
    expect told_at(tab, method, 5) == "Timeout! Packet 0 still has no ACK. Packet 0 is resent."
    expect told_at(tab, method, 9).starts_with("Packet 0 arrives again and is dropped. ACK 0 goes")
    expect told_at(tab, method, 13).starts_with("ACK 0 tells the sender nothing new.")
  }
}

test "go-back-N has nothing to ACK until it has packet 0" {
  tab = open_tab("/?message=ab&mishaps=packet-0-1-lost")
  expect told_at(tab, :go_back_n, 5)
    == "Packet 1 arrives out of order and is discarded. There's nothing to ACK yet."
}

test "a full window isn't mentioned at a resend, or when there's no more to send" {
  tab = open_tab("/")
  expect told_at(tab, :go_back_n, 20) == "Packet 3 is resent."
  tab.type("Message", "abcd")
  expect told_at(tab, :go_back_n, 3) == "Packet 3 is sent."
}

test "a message that was cut short isn't said to have arrived whole" {
  tab = open_tab("/?message=abcdefghijklmnopqrstuvwxyz&window=8")
  expect told_at(tab, :go_back_n, 31)
    == "ACK 23 slides the window by 1. The first 24 letters are acknowledged, and no more are sent."
}

test "go-back-N says when it starts over before it has finished going back" {
  losses = "packet-6-1-lost.packet-6-2-lost.packet-6-3-lost"
  tab = open_tab("/?message=abcdefghijklmnop&window=8&timeout=5&mishaps={losses}")
  for tick in [5, 17, 45] {
    told = told_at(tab, :go_back_n, tick)
    expect told.contains("Timeout! The sender goes back") and not told.contains("starting over")
  }

  for tick in [23, 28, 33] {
    expect told_at(tab, :go_back_n, tick).ends_with(
      "Timeout! The sender is starting over without having reached packet 11. Packet 6 is resent."
    )
  }
}

test "go-back-N says that its timer starts again, which is why it times out late" {
  tab = open_tab("/")
  for (tick, ack, packet) in [(8, 0, 4), (9, 1, 5)] {
    expect told_at(tab, :go_back_n, tick)
      == "ACK {ack} slides the window by 1. The timer starts again. Packet {packet} is sent."
    expect told_at(tab, :selective_repeat, tick)
      == "ACK {ack} slides the window by 1. Packet {packet} is sent."
  }

  expect told_at(tab, :go_back_n, 11) == "ACK 1 tells the sender nothing new."
  expect told_at(tab, :go_back_n, 44)
    == "ACK 11 slides the window by 1. The whole message is acknowledged."
}

test "a packet that leaves just after the ACK wasn't left unacknowledged by it" {
  tab = open_tab("/?message=ab&window=1")
  expect told_at(tab, :go_back_n, 8) == "ACK 0 slides the window by 1. Packet 1 is sent."
}

test "the commentary counts from the message's start, and adds a carried number that differs" {
  tab = open_tab("/?message=abcdefghijk&bits=3&mishaps=packet-9-1-lost")
  expect told_at(tab, :go_back_n, 2) == "Packet 2 is sent."
  expect told_at(tab, :go_back_n, 17).ends_with("Packet 9 (number 1) is sent.")
  expect told_at(tab, :go_back_n, 19).contains("Packet 9 (number 1) is lost")
  expect told_at(tab, :go_back_n, 22)
    == "Packet 10 (number 2) arrives out of order and is discarded. ACK 8 (number 0) goes back."
  expect told_at(tab, :go_back_n, 26) == "ACK 8 (number 0) tells the sender nothing new."
  expect told_at(tab, :go_back_n, 34)
    == "Timeout! The sender goes back to resend packets 9 (number 1) to 10 (number 2). "
      + "Packet 9 (number 1) is resent."
  expect told_at(tab, :selective_repeat, 27).starts_with("Timeout! Packet 9 (number 1) still has")
}
