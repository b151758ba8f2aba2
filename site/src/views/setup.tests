import test_tabs { css, open_tab }
import ../testing/steps { open_at_end }

with test_tabs

test "a new message starts from the top, and arrives whole" {
  tab = open_at_end("/")
  tab.type("Message", "Ça va 🙂")
  expect tab.value("Time") == "0"
  expect tab.is_visible("7 packets, a letter in each")
  tab.click("Skip to the end")
  expect tab.texts(css(".delivered-text")) == ["“Ça va 🙂”", "“Ça va 🙂”"]
}

test "an empty message and a long one are each explained" {
  tab = open_tab("/")
  tab.type("Message", "")
  expect tab.has_text(css(".stage"), "There's nothing to send.")
  tab.type("Message", "abcdefghijklmnopqrstuvwxyz")
  expect tab.is_visible("Only 24 letters will be sent")
  tab.click("Skip to the end")
  expect tab.texts(css(".go_back_n .delivered-text")) == ["“abcdefghijklmnopqrstuvwx”"]
}

test "the window and the timeout both change the run" {
  tab = open_tab("/")

  // That's twelve round trips of 8 ticks, and one timeout.
  tab.type("Window size", "1")
  expect tab.is_visible("Tick 0 of 106")
  tab.type("Timeout", "20")
  expect tab.is_visible("Tick 0 of 116")
}

test "each change leaves the other choices as they were" {
  fields = ["Message", "Window size", "Timeout"]
  tab = open_tab("/?message=abc&window=2&timeout=15&mishaps=packet-1-1-lost")
  tab.type("Message", " Hi ")
  expect fields.map(field => tab.value(field)) == [" Hi ", "2", "15"]
  tab.type("Window size", "7")
  expect fields.map(field => tab.value(field)) == [" Hi ", "7", "15"]
  tab.type("Timeout", "6")
  expect fields.map(field => tab.value(field)) == [" Hi ", "7", "6"]
  expect tab.texts(css(".mishaps li span")) == ["Packet 1 is lost"]
  tab.click("Clear")
  expect fields.map(field => tab.value(field)) == [" Hi ", "7", "6"]
}

test "a link sends only what the message's field shows" {
  tab = open_at_end("/?message=a%0Ab%0D%0Ac")
  expect tab.value("Message") == "abc"
  expect tab.texts(css(".delivered-text")) == ["“abc”", "“abc”"]
}

test "each slider has its value beside it, with a warning if the timer can't outlast a round trip" {
  tab = open_tab("/?message=a&window=3&timeout=8")
  expect tab.texts(css(".setup small b")) == ["3", "8 ticks"]
  expect tab.count(css(".setup .warning")) == 0
  tab.type("Timeout", "7")
  expect tab.texts(css(".setup .warning")) == ["7 ticks (a round trip is 8)"]
}

test "the safe windows are beside the bits, with a warning for each method that's over its own" {
  tab = open_tab("/")
  notes = css("#safe-windows small")
  expect tab.texts(css("#bits option")) == ["Unlimited", "1 bit", "2 bits", "3 bits", "4 bits"]
  expect tab.texts(notes) == ["Any window is safe."]
  tab.type("Sequence numbers", "3 bits")
  expect tab.texts(notes) == ["Safe windows: go-back-N 7, selective repeat 4"]
  tab.type("Sequence numbers", "2 bits")
  expect tab.texts(notes) == [
    "Safe windows: go-back-N 3, selective repeat 2",
    "Unsafe window for go-back-N and selective repeat",
  ]
  tab.type("Window size", "3")
  expect tab.texts(css(".setup .warning")) == ["Unsafe window for selective repeat"]
  tab.type("Window size", "2")
  expect tab.texts(css(".setup .warning")) == []
}

test "choosing bits keeps the rest and replays from the start, and Back undoes each choice" {
  tab = open_tab("/")
  tab.type("Sequence numbers", "2 bits")
  expect tab.value("Time") == "0" and tab.is_visible("Pause")
  tab.type("Sequence numbers", "3 bits")
  expect tab.address().ends_with("storm&window=4&timeout=10&bits=3&mishaps=packet-2-1-lost")
  tab.type("Sequence numbers", "Unlimited")
  expect tab.address().ends_with("storm&window=4&timeout=10&mishaps=packet-2-1-lost")
  for bits in ["3", "2", ""] {
    tab.back()
    expect tab.value("Sequence numbers") == bits
  }
}

test "a link's bits outlast every other change" {
  tab = open_tab("/?message=abc&bits=4&mishaps=packet-1-1-lost")
  for field in ["Message", "Window size", "Timeout"] { tab.type(field, "7") }
  for button in ["Surprise me", "Clear"] { tab.click(button) }
  expect tab.value("Sequence numbers") == "4"
}

test "changes in a row to one field are one step for Back" {
  fields = ["Message", "Window size"]
  tab = open_tab("/?message=Hi")
  for key in ["end", "a", "b", "c"] { tab.press_in("Message", key) }
  for _ in 0..2 { tab.press_in("Window size", "right") }
  expect fields.map(field => tab.value(field)) == ["Hiabc", "6"]
  tab.back()
  expect fields.map(field => tab.value(field)) == ["Hiabc", "4"]
  tab.back()
  expect fields.map(field => tab.value(field)) == ["Hi", "4"]
}
