import test_tabs { BrowserTab, css, open_tab }
import ../testing/addresses { no_mishaps, too_few_numbers }

with test_tabs

fn told_at(tab: BrowserTab, method: Method, tick: Int) -> Text {
  tab.type("Time", "{tick}")
  tab.texts(css(".commentary.{method.name} span")).join(" ")
}

test "the commentary follows go-back-N through a loss" {
  tab = open_tab("/")
  expect told_at(tab, :go_back_n, 2) == "Packet 2 is sent."
  expect told_at(tab, :go_back_n, 3)
    == "Packet 3 is sent. The window is now full, so the sender has to wait."
  expect told_at(tab, :go_back_n, 4).ends_with("Packet 2 is lost, and neither end is told.")
  expect told_at(tab, :go_back_n, 7)
    == "Packet 3 arrives out of order and is discarded. ACK 1 goes back."
  expect told_at(tab, :go_back_n, 11) == "ACK 1 tells the sender nothing new."
  expect told_at(tab, :go_back_n, 19)
    == "Timeout! The sender goes back to resend packets 2 to 5. Packet 2 is resent."
}

test "the commentary follows selective repeat through a loss" {
  tab = open_tab("/")
  expect told_at(tab, :selective_repeat, 7)
    == "Packet 3 arrives out of order and is held. ACK 3 goes back."
  expect told_at(tab, :selective_repeat, 11).starts_with("ACK 3 stops its packet's timer")
  expect told_at(tab, :selective_repeat, 12).contains("Timeout! Packet 2 still has no ACK.")
  expect told_at(tab, :selective_repeat, 16).contains("so 4 letters are delivered at once")
  expect told_at(tab, :selective_repeat, 20) == "ACK 2 slides the window by 4. Packet 6 is sent."
  expect told_at(tab, :selective_repeat, 44).ends_with("The whole message is acknowledged.")
  expect tab.texts(css(".when")) == ["Tick 44", "Tick 37"]
}

test "the commentary tells of a spare copy, and of its needless ACK" {
  tab = open_tab("/?message=a&timeout=5")
  for method in Method.all {
    expect told_at(tab, method, 5) == "Timeout! Packet 0 still has no ACK. Packet 0 is resent."
    expect told_at(tab, method, 9).starts_with("Packet 0 arrives again and is dropped. ACK 0 goes")
    expect told_at(tab, method, 13).starts_with("ACK 0 tells the sender nothing new.")
  }
}

test "go-back-N has nothing to ACK until it has packet 0" {
  tab = open_tab("/?message=ab&mishaps=packet-0-1-lost")
  expect told_at(tab, :go_back_n, 5)
    == "Packet 1 arrives out of order and is discarded. There's nothing to ACK yet."
}

test "a full window isn't mentioned at a resend, or when there's no more to send" {
  tab = open_tab("/")
  expect told_at(tab, :go_back_n, 20) == "Packet 3 is resent."
  tab.type("Message", "abcd")
  expect told_at(tab, :go_back_n, 3) == "Packet 3 is sent."
}

test "a message that was cut short isn't said to have arrived whole" {
  tab = open_tab("/?message=abcdefghijklmnopqrstuvwxyz&window=8")
  expect told_at(tab, :go_back_n, 31)
    == "ACK 23 slides the window by 1. The first 24 letters are acknowledged, and no more are sent."
}

test "go-back-N says when it starts over before it has finished going back" {
  losses = "packet-6-1-lost.packet-6-2-lost.packet-6-3-lost"
  tab = open_tab("/?message=abcdefghijklmnop&window=8&timeout=5&mishaps={losses}")
  for tick in [5, 17, 45] {
    told = told_at(tab, :go_back_n, tick)
    expect told.contains("Timeout! The sender goes back") and not told.contains("starting over")
  }

  for tick in [23, 28, 33] {
    expect told_at(tab, :go_back_n, tick).ends_with(
      "Timeout! The sender is starting over without having reached packet 11. Packet 6 is resent."
    )
  }
}

test "go-back-N says that its timer starts again, which is why it times out late" {
  tab = open_tab("/")
  for (tick, ack, packet) in [(8, 0, 4), (9, 1, 5)] {
    expect told_at(tab, :go_back_n, tick)
      == "ACK {ack} slides the window by 1. The timer starts again. Packet {packet} is sent."
    expect told_at(tab, :selective_repeat, tick)
      == "ACK {ack} slides the window by 1. Packet {packet} is sent."
  }

  expect told_at(tab, :go_back_n, 11) == "ACK 1 tells the sender nothing new."
  expect told_at(tab, :go_back_n, 44)
    == "ACK 11 slides the window by 1. The whole message is acknowledged."
}

test "a packet that leaves just after the ACK wasn't left unacknowledged by it" {
  tab = open_tab("/?message=ab&window=1")
  expect told_at(tab, :go_back_n, 8) == "ACK 0 slides the window by 1. Packet 1 is sent."
}

test "the commentary counts from the message's start, and adds a carried number that differs" {
  tab = open_tab("/?message=abcdefghijk&bits=3&mishaps=packet-9-1-lost")
  expect told_at(tab, :go_back_n, 2) == "Packet 2 is sent."
  expect told_at(tab, :go_back_n, 17).ends_with("Packet 9 (number 1) is sent.")
  expect told_at(tab, :go_back_n, 19).contains("Packet 9 (number 1) is lost")
  expect told_at(tab, :go_back_n, 22)
    == "Packet 10 (number 2) arrives out of order and is discarded. ACK 8 (number 0) goes back."
  expect told_at(tab, :go_back_n, 26) == "ACK 8 (number 0) tells the sender nothing new."
  expect told_at(tab, :go_back_n, 34)
    == "Timeout! The sender goes back to resend packets 9 (number 1) to 10 (number 2). "
      + "Packet 9 (number 1) is resent."
  expect told_at(tab, :selective_repeat, 27).starts_with("Timeout! Packet 9 (number 1) still has")
}

fn expect_mix_up(tab: BrowserTab, method: Method, tick: Int, mistake: Str, cause: Str) {
  expect not told_at(tab, method, tick - 1).contains("Mix-up")
  expect told_at(tab, method, tick) == "Mix-up! {mistake} {cause}"
}

const blames_window = "The run stops, and too large a window is to blame."
const blames_delay = "The run stops, and a delay is to blame."
const zero_for_four = "The receiver takes packet 0 (copy 2) for packet 4, as both carry number 0."

test "a mix-up is blamed on an unsafe window, and stays told while the other method plays on" {
  tab = open_tab(too_few_numbers)
  expect_mix_up(tab, :selective_repeat, 14, zero_for_four, blames_window)
  expect told_at(tab, :selective_repeat, 28).starts_with("Mix-up!")
  expect tab.texts(css(".when")) == ["Tick 28", "Tick 14"]
}

test "with a safe window a mix-up is blamed on a delay, even after the sender has finished" {
  (message, aside) = each(("Boo!", ""), ("ab", ", which the message doesn't have"))
  tab = open_tab("/?message={message}&window=1&bits=1&mishaps=ack-0-1-4.packet-0-2-8")
  mistake = "The receiver takes packet 0 (copy 2) for packet 2{aside}, as both carry number 0."
  for method in Method.all {
    expect told_at(tab, method, 20).contains("whole message") == (message == "ab")
    expect_mix_up(tab, method, 22, mistake, blames_delay)
  }
}

test "each end takes an arrival for the first match" {
  tab = open_tab("/")
  for (bits, taken_for) in [("2 bits", 5), ("1 bit", 3)] {
    tab.type("Sequence numbers", bits)
    mistake = "The sender takes ACK 1 for ACK {taken_for}, as both carry number 1."
    expect_mix_up(tab, :go_back_n, 11, mistake, blames_window)
  }

  four_for_two = "The receiver takes packet 4 for packet 2, as both carry number 0."
  expect_mix_up(tab, :selective_repeat, 12, four_for_two, blames_window)
}

test "each method's mix-up is blamed by its own safe size" {
  tab = open_tab("/?message=abcdef&window=3&bits=2&mishaps=ack-0-1-4")
  mistake = "The sender takes ACK 0 for ACK 4, as both carry number 0."
  expect_mix_up(tab, :go_back_n, 12, mistake, blames_delay)
  expect_mix_up(tab, :selective_repeat, 14, zero_for_four, blames_window)
  expect tab.texts(css(".delivered-text")) == ["“abc”", "“abc”"]
}

test "the narrowest phone shows the whole of a mix-up's commentary" {
  tab = open_tab("/?message=ab&window=1&bits=1&mishaps=ack-0-1-4.packet-0-2-8")
  tab.resize(320, 680)
  tab.click("Skip to the end")
  (frame, text) = (tab.bounding_box(css(".commentary")), tab.bounding_box(css(".commentary .stop")))
  expect text.y + text.height <= frame.y + frame.height
}

test "the commentary tells of a narrowing in its place, and of when the new window is full" {
  method = each(Method.go_back_n, :selective_repeat)
  (narrow, tick, told) = each(
    ("2-2", 2, "The window narrows to 2."),
    ("2-6", 2, "Packet 2 is sent."),
    ("0-2", 0, "The window narrows to 2. Packet 0 is sent."),
    ("0-2", 1, "Packet 1 is sent. The window is now full, so the sender has to wait."),
    (
      "2-3",
      2,
      "The window narrows to 3. Packet 2 is sent. The window is now full, so the sender has to wait.",
    ),
  )

  expect told_at(open_tab("{no_mishaps}&narrow={narrow}"), method, tick) == told
}

test "the commentary keeps its height when it has more to say than fits" {
  tab = open_tab("/?message=Packet%20storm&window=8&mishaps=packet-2-1-lost&narrow=9-2")
  tab.resize(390, 800)
  tab.click("Selective repeat")
  tab.type("Time", "0")
  frame = tab.bounding_box(css(".commentary"))
  tab.type("Time", "16")
  expect tab.bounding_box(css(".commentary")) == frame
  last_sentence = css(".commentary span:last-child")
  before = tab.bounding_box(last_sentence)
  expect before.y + before.height > frame.y + frame.height
  tab.scroll_by(css(".commentary"), 0.0, 200.0)
  after = tab.bounding_box(last_sentence)
  expect after.y + after.height <= frame.y + frame.height
}
