import test_tabs { css, open_tab, wait }
import ../testing/addresses { lost_packet, no_mishaps }
import ../testing/steps { open_at }

with test_tabs

test "mishaps are listed in order, and say which method never meets them" {
  tab = open_at("/", 21)
  tab.click("Go-back-N: Packet 3 (copy 2) at tick 20")
  tab.click("Delay it by 2 ticks")
  expect tab.texts(css(".mishaps li span"))
    == ["Packet 2 is lost", "Packet 3 (copy 2) is 2 ticks late"]
  expect tab.texts(css(".mishaps small")) == ["Selective repeat never sends this."]
  tab.click("Let through: Packet 2")
  expect tab.texts(css(".mishaps small")) == ["Neither method sends this."]
  tab.click("Let through: Packet 3 (copy 2)")
  expect tab.count(css(".mishaps li")) == 0
}

test "Clear mends the link" {
  tab = open_tab("/")
  tab.click("Clear")
  expect tab.is_disabled("Clear")
  expect tab.is_visible("Tick 0 of 27")
}

test "each surprise adds one new mishap" {
  tab = open_tab("/?message=Hello")
  tab.click("Surprise me")
  expect tab.count(css(".mishaps small")) == 0
  for _ in 0..4 { tab.click("Surprise me") }
  expect tab.count(css(".mishaps li")) == 5
  tab.click("Skip to the end")
  expect tab.texts(css(".delivered-text")) == ["“Hello”", "“Hello”"]
}

test "a narrowing is listed with the mishaps, and erasing it replays from its tick" {
  tab = open_tab("{lost_packet}&narrow=8-3")
  expect tab.texts(css(".mishaps li span")) == ["Packet 2 is lost", "Window narrows to 3 at tick 8"]
  tab.press_in("Erase the narrowing", "enter")
  expect tab.texts(css(".mishaps li span")) == ["Packet 2 is lost"]
  expect tab.is_visible("Tick 8 of 44") and tab.is_focused("Pause")
  expect tab.address().ends_with("&mishaps=packet-2-1-lost")
}

test "erasing a narrowing brings back the run without it" {
  tab = open_tab("{no_mishaps}&narrow=2-2")
  tab.click("Erase the narrowing")
  expect tab.is_visible("Tick 2 of 27") and tab.is_disabled("Clear")
}

test "Clear and the classic cases remove a narrowing, with or without a mishap" {
  tab = open_tab("/?message=Packet%20storm&narrow=2-2&mishaps={each("", "packet-2-1-lost")}")
  tab.click("Clear")
  expect tab.count(css(".mishaps li")) == 0 and tab.is_visible("Tick 0 of 27")
  tab.back()
  tab.click("Lost packet")
  expect tab.texts(css(".mishaps li span")) == ["Packet 2 is lost"]
}

test "a narrowing that does nothing is still listed" {
  (tick, size) = each((99, 1), (2, 6), (Int.max_value(), 1))
  tab = open_tab("{no_mishaps}&narrow={tick}-{size}")
  expect tab.texts(css(".mishaps li span")) == ["Window narrows to {size} at tick {tick}"]
  tab.click("Skip to the end")
  expect tab.is_visible("Tick 27 of 27") and tab.count(css(".report td", text: "tick 27")) == 2
}

test "erasing a narrowing that comes after the end leaves the clock alone" {
  tab = open_at("{no_mishaps}&narrow=99-1", 5)
  tab.click("Erase the narrowing")
  expect tab.is_visible("Tick 5 of 27") and tab.count(css(".mishaps li")) == 0
}

test "a narrowing doesn't count toward the most mishaps" {
  losses = List.filled_by(59, n => "packet-9-{n + 1}-lost").join(".")
  tab = open_tab("/?message=Hi&mishaps={losses}&narrow=0-1")
  tab.click("Surprise me")
  expect tab.count(css(".mishaps li")) == 61
}

test "a surprise is refused, with a reason, when all that both methods send has had a mishap" {
  tab = open_tab("/?message=a&timeout=20&mishaps=packet-0-1-1.ack-0-1-2")
  listed: List<Text> = ["Packet 0 is 1 tick late", "Reply to packet 0 is 2 ticks late"]
  expect tab.texts(css(".mishaps li span")) == listed
  tab.click("Surprise me")
  expect tab.is_visible("All that both methods send has had a mishap already.")
  wait(1s)
  expect tab.texts(css(".mishaps li span")) == listed
  expect tab.is_visible("Tick 0 of 11") and tab.is_visible("Play")
}
