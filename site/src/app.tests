import test_tabs { css, open_tab, role, wait }
import ./testing/addresses { no_mishaps }
import ./testing/steps { open_at }

with test_tabs

test "the page opens paused, with both methods recovering from a loss" {
  tab = open_tab("/")
  wait(2s)
  expect tab.is_visible("Tick 19 of 44")
  expect tab.texts(css(".delivered-text")) == ["“Pa”", "“Packet”"]
}

test "the README's example runs as shown" {
  set_time_limit(2m)
  tab = open_tab("/")
  tab.set_frame_rate(4)
  tab.click("Clear")
  tab.type("Message", "Hello")
  wait(10s)
  expect tab.is_visible("Tick 16 of 16")
  tab.click("Rewind to the start")
  tab.click(css(".go_back_n .tag", text: "1 e"))
  tab.click("Lose it")
  wait(20s)
  expect tab.count(css(".lost .head")) == 2
  expect tab.texts(css(".go_back_n .receiving .note")) == List.filled(3, "discarded")
  expect tab.texts(css(".selective_repeat .receiving [data-tick='12'] .held")) == ["l", "l", "o"]
  expect tab.texts(css(".delivered-text")) == ["“Hello”", "“Hello”"]
  expect tab.is_visible("Tick 29 of 29")
  expect tab.is_visible("Go-back-N resent 4 packets, and selective repeat resent 1 packet.")
  expect tab.is_visible("Selective repeat finished 10 ticks sooner.")
}

test "the address carries the whole scenario to another browser" {
  tab = open_tab("/")
  tab.type("Message", "a&b=c #+é%")
  tab.type("Window size", "3")
  tab.type("Timeout", "12")
  tab.type("Time", "5")
  tab.click("Go-back-N: ACK 0 at tick 4")
  tab.click("Delay it by 8 ticks")
  tab.click("Pause")
  wait(1s)
  friend = open_tab(tab.address(), browser: "friend")
  expect ["Message", "Window size", "Timeout"].map(field => friend.value(field))
    == ["a&b=c #+é%", "3", "12"]
  expect friend.texts(css(".mishaps li span"))
    == ["Reply to packet 0 is 8 ticks late", "Packet 2 is lost"]
}

test "a link's message that doesn't fit the field keeps its beginning, on one line" {
  tab = open_tab("/?message=ab%0Acd{"z".repeat(700)}")
  expect tab.value("Message") == "abcd" + "z".repeat(596)
  tab.click("Skip to the end")
  expect tab.texts(css(".delivered-text")) == List.filled(2, "“abcd{"z".repeat(20)}”")
}

test "Back brings back a scenario that a classic case replaced" {
  tab = open_tab("/?message=Hi")
  tab.click("Wide window")
  tab.click("Skip to the end")
  tab.back()
  expect tab.value("Message") == "Hi"
  expect tab.is_visible("Tick 0 of 9")
  tab.forward()
  expect tab.value("Window size") == "8"
}

test "one mishap too many is refused, with a reason" {
  losses = List.filled_by(60, n => "packet-9-{n + 1}-lost").join(".")
  tab = open_tab("/?message=Hi&mishaps={losses}")
  tab.click("Go-back-N: Packet 0 at tick 0")
  tab.click("Lose it")
  expect tab.is_visible("The link can take 60 mishaps. Let one through first.")
  expect tab.is_visible("Tick 0 of 9")
}

test "Copy link copies the scenario as it is now" {
  tab = open_tab("/")
  tab.click("Stop and wait")
  tab.click("Copy link")
  expect tab.is_visible("Copied a link to this scenario.")
  expect (tab.copied() else "").ends_with(
    "/?message=Over&window=1&timeout=10&mishaps=packet-1-1-lost"
  )
}

test "a phone shows one method at a time, and keeps the controls in a sheet" {
  tab = open_tab("/")
  tab.resize(360, 740)
  expect tab.texts(css(".delivered-text")) == ["“Pa”"]
  tab.press_in(role(:tab, "Go-back-N"), "right")
  expect tab.texts(css(".delivered-text")) == ["“Packet”"]
  expect tab.value("Time") == "19"
  tab.click("Set up")
  tab.click("Wide window")
  wait(1s)
  tab.click("Done")
  expect tab.value("Time") == "0"
  tab.click("Skip to the end")
  expect tab.texts(css(".delivered-text")) == ["“Full speed ahead”"]
  expect not tab.overflows_horizontally(css("html"))
  expect not tab.overflows_horizontally(css("#ladders"))
}

test "random use never breaks the page" {
  set_time_limit(2m)
  tab = open_tab("/?message=Hello&mishaps=packet-1-1-lost")
  tab.set_frame_rate(4)
  tab.run_random_steps(60)
}

test "a link's narrowing takes effect, and outlasts a change to any setting" {
  tab = open_tab("{no_mishaps}&narrow=8-3")
  expect tab.is_visible("Tick 0 of 34")
  for field in ["Message", "Window size", "Timeout"] { tab.type(field, "7") }
  expect tab.address().ends_with("?message=7&window=7&timeout=7&mishaps=&narrow=8-3")
  tab.type("Sequence numbers", "3 bits")
  expect tab.address().ends_with("?message=7&window=7&timeout=7&bits=3&mishaps=&narrow=8-3")
}

test "a link with a narrowing that can't be read has none" {
  tab = open_tab("{no_mishaps}&narrow={each("2-0", "2-8", "2", "x-2")}")
  expect tab.is_visible("Tick 0 of 27") and tab.count(css(".mishaps li")) == 0
}

test "a link with no message opens “Lost packet”, whatever else it has" {
  tab = open_tab(each("/?narrow=8-3", "/?window=2&bits=2"))
  expect tab.texts(css(".lessons [aria-pressed=true]")) == ["Lost packet"]
}

test "a tag shows the carried number, a cell's name adds it, and tips and mishaps leave it out" {
  tab = open_at("/?message=abcdefghijklmnopqr&bits=4&mishaps=packet-17-1-lost", 33)
  expect tab.texts(css("#flight-go_back_n-packet-17-1")) == ["1 r"]
  cell = css(".go_back_n .sender .cell:nth-child(18)")
  expect tab.name_of(cell) == "Packet 17 (number 1): awaiting ACK, letter r"
  expect tab.attribute(cell, "data-tip") == "Packet 17: awaiting ACK"
  expect tab.attribute(css(".landmarks.go_back_n .loss"), "data-tip")
    == "Go-back-N: Packet 17 is lost"
  expect tab.texts(css(".mishaps li span")) == ["Packet 17 is lost"]
}
