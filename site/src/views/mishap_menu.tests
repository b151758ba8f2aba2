import test_tabs { css, open_tab, wait }
import ../testing/steps { open_at }

with test_tabs

test "losing a packet on one ladder loses it on both, and replays from when it first left" {
  tab = open_at("/", 30)
  tab.set_frame_rate(15)
  tab.click("Go-back-N: Packet 6 at tick 27")
  tab.click("Lose it")
  expect tab.value("Time") == "20"
  expect tab.is_visible("Selective repeat: Packet 6 at tick 20, lost")
  expect not tab.is_visible("Go-back-N: Packet 6 at tick 27, lost")
  wait(4s)
  expect tab.is_visible("Go-back-N: Packet 6 at tick 27, lost")
}

test "a delayed ACK strikes the reply to the same packet, whatever number that carries" {
  tab = open_at("/", 10)
  tab.click("Selective repeat: ACK 3 at tick 7")
  tab.click("Delay it by 4 ticks")
  expect tab.is_visible("Go-back-N: ACK 1 at tick 7, 4 ticks late")
  expect tab.is_visible("Selective repeat: ACK 3 at tick 7, 4 ticks late")
}

test "a lost packet can be let through again" {
  tab = open_at("/", 5)
  tab.click("Go-back-N: Packet 2 at tick 2, lost")
  tab.click("Let it through")
  tab.click("Skip to the end")
  expect tab.texts(css(".tally span")) == ["12 sent", "0 resent", "12 sent", "0 resent"]
}

test "a packet can be caught in flight, and Escape leaves it unharmed" {
  tab = open_at("/", 1)
  tab.set_frame_rate(15)
  tab.click("Play")
  wait(800ms)
  tab.click(css(".go_back_n .head.moving", text: "P"))
  expect tab.texts(css(".subject")) == ["Packet 0"]
  wait(3s)
  tab.press("escape")
  expect not tab.is_visible("Lose it")
  expect tab.is_visible("Tick 2 of 44")
}

test "a third copy is named, shown as resent, and can be lost like any other" {
  tab = open_at("/?message=a&mishaps=ack-0-2-lost.packet-0-1-lost", 21)
  expect tab.texts(css(".ends .resent")) == ["a", "a"]
  tab.click("Go-back-N: Packet 0 (copy 3) at tick 20")
  tab.click("Lose it")
  expect tab.texts(css(".mishaps li span"))
    == ["Packet 0 is lost", "Reply to packet 0 (copy 2) is lost", "Packet 0 (copy 3) is lost"]
  tab.click("Skip to the end")
  expect tab.texts(css(".report td:nth-child(2)"))[0] == "packet 0 (×3)"
}

test "the menu has a tick by what happens to the flight now" {
  tab = open_tab("/?message=abc&mishaps=packet-0-1-lost.packet-1-1-4")
  for number, choice in ["Lose it", "Delay it by 4 ticks", "Let it through"] {
    tab.click(css("#flight-go_back_n-packet-{number}-1"))
    expect tab.texts(css("[aria-checked=true]")) == [choice]
    tab.press("escape")
  }
}

test "a tag's menu adds the carried number, and its mishap counts from the message's start" {
  tab = open_at("/?message=abcd&window=1&bits=1", 21)
  tab.click("Go-back-N: ACK 2 (number 0) at tick 20")
  expect tab.texts(css(".subject > *")) == ["ACK 2 (number 0)", "Reply to packet 2 (number 0)"]
  tab.press("escape")
  tab.click("Go-back-N: Packet 2 (number 0) at tick 16")
  expect tab.texts(css(".subject")) == ["Packet 2 (number 0)"]
  tab.click("Lose it")
  expect tab.texts(css(".mishaps li span")) == ["Packet 2 is lost"]
}
