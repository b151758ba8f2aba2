import test_tabs { BrowserTab, css, open_tab }
import ../testing/addresses { lost_packet, too_few_numbers }
import ../testing/steps { open_at, open_at_end }

with test_tabs

// Go-back-N stops at tick 11, and selective repeat finishes at 37.
const mixed_up_ack = "{lost_packet}&bits=2"

fn style_of(tab: BrowserTab, selector: Str) -> Text? { tab.attribute(css(selector), "style") }

// Tick t is 22 × (t + 1) pixels down.
test "a mix-up is marked on the rail where it happens, once it has happened" {
  tab = open_at(mixed_up_ack, 10)
  expect tab.count(css(".ladder .mix-up-mark")) == 0
  tab.type("Time", "11")
  expect tab.count(css(".ladder .mix-up-mark")) == 1
  expect style_of(tab, ".go_back_n .head:has(.mix-up-mark)") == "left: 0%; top: 264px;"
  tab.type("Sequence numbers", "1 bit")
  tab.click("Skip to the end")
  expect style_of(tab, ".selective_repeat .head:has(.mix-up-mark)") == "left: 100%; top: 286px;"
}

test "the time bar marks a mix-up for the method that has it" {
  tab = open_tab(too_few_numbers)
  mark = ".landmarks i:has(.mix-up-mark)"
  expect style_of(tab, mark) == "left: 50%;"
  expect tab.attribute(css(mark), "data-tip") == "Selective repeat: mix-up at tick 14"
}

test "timers and flights freeze at the mix-up, while the other method plays on" {
  tab = open_at(mixed_up_ack, 30)

  // The timer was started, and packet 5 left, at tick 9.
  crossing = ".crossing:has(#flight-go_back_n-packet-5-1)"
  expect style_of(tab, ".go_back_n .timer span") == "width: 80%;"
  expect style_of(tab, "{crossing} .head.moving") == "left: 50%; top: 264px;"
  expect tab.attribute(css("{crossing} .trace"), "y2") == "264"
  expect tab.texts(css(".go_back_n .in-use")) == ["4 of 4 out"]
  expect tab.texts(css(".delivered-text")) == ["“Pa”", "“Packet sto”"]
}

test "a loss that was still to come is marked on neither the ladder nor the time bar" {
  // Packet 5 would have been lost at tick 11, just after the mix-up.
  tab = open_at("{lost_packet}.packet-5-1-lost&bits=2", 20)
  for marks in [".loss[data-tip]", ".lost .head:not(.moving)"] {
    expect tab.count(css(".go_back_n {marks}")) == 1
    expect tab.count(css(".selective_repeat {marks}")) == 2
  }
}

test "losing the ACK that was mixed up lets the run go further" {
  tab = open_at(mixed_up_ack, 11)
  tab.click("Go-back-N: ACK 1 at tick 7")
  tab.click("Lose it")
  expect tab.value("Time") == "7"
  expect tab.attribute(css(".landmarks.go_back_n .stop"), "data-tip")
    == "Go-back-N: mix-up at tick 16"
}

test "the tag of a slow flight that froze as it left is still on its ladder" {
  // Both stop at tick 6, just after packet 5 has left.
  tab = open_at_end("/?message=abcdefgh&window=8&bits=1&mishaps=packet-0-1-lost.packet-5-1-8")
  sheet = tab.bounding_box(css("#sheet"))
  expect tab.bounding_boxes(css(".tag")).all(tag => tag.y + tag.height <= sheet.y + sheet.height)
}
