import test_tabs { BrowserTab, css, open_tab }
import ../testing/addresses { lost_packet }
import ../testing/steps { menu_of, open_at, open_at_end }

with test_tabs

// Where the line of the flight with this label starts and ends.
fn line_of(tab: BrowserTab, label: Str) -> List<Text> {
  line = css(".crossing:has([aria-label='{label}']) .trail")
  ["x1", "y1", "x2", "y2"].map(name => tab.attribute(line, name) else "")
}

// Tick t is 22 × (t + 1) pixels down.
test "each line runs from when its flight left to when it ended" {
  tab = open_at_end("/")
  expect line_of(tab, "Go-back-N: Packet 1 at tick 1") == ["0%", "44", "100%", "132"]
  expect line_of(tab, "Go-back-N: ACK 0 at tick 4") == ["100%", "110", "0%", "198"]
  expect line_of(tab, "Go-back-N: Packet 2 at tick 2, lost") == ["0%", "66", "50%", "110"]
}

test "the ladder grows with the clock, and what's rewound stays as a trace" {
  tab = open_tab("/")
  tab.click("Lost packet")
  resend = "Go-back-N: Packet 2 (copy 2) at tick 19"
  tab.type("Time", "18")
  expect not tab.is_visible(resend)
  tab.type("Time", "20")
  expect line_of(tab, resend) == ["0%", "440", "25%", "462"]
  tab.type("Time", "18")
  expect tab.is_visible(css(".rewound [aria-label='{resend}']"))
  expect line_of(tab, resend) == ["0%", "440", "0%", "440"]
}

test "on screen, a lost packet's line ends at its cross" {
  tab = open_at("/", 5)
  line = tab.bounding_box(css(".go_back_n .lost .trail"))
  cross = tab.bounding_box(css(".go_back_n .lost .head"))
  expect cross.x < line.x + line.width < cross.x + cross.width
  expect cross.y < line.y + line.height < cross.y + cross.height
}

test "a delayed packet's line ends later, and each tag says what its flight carries" {
  tab = open_at_end("/?message=abc&mishaps=packet-1-1-2")
  expect line_of(tab, "Go-back-N: Packet 1 at tick 1, 2 ticks late") == ["0%", "44", "100%", "176"]
  expect tab.texts(css(".go_back_n .tag")).join(", ")
    == "0 a, 1 b, 2 c, ACK 0, ACK 0, ACK 1, 2 c, ACK 2"
  expect tab.texts(css(".selective_repeat .tag")).join(", ") == "0 a, 1 b, 2 c, ACK 0, ACK 2, ACK 1"
  expect tab.texts(css(".resend .tag")) == ["2 c"]
  expect tab.texts(css(".delayed .tag")) == ["1 b", "1 b"]
}

test "either of two ACKs can be picked at the tick when they leave together" {
  tab = open_tab("/")
  tab.click("Late packet")
  tab.type("Time", "7")
  expect menu_of(tab, css("#flight-selective_repeat-ack-1-1")) == ["ACK 1", "Reply to packet 1"]
}

test "the first of four ACKs that are lost together can still be picked" {
  // Packets 2, 6 and 8 all arrive at tick 14, with the second copy of packet 2.
  delays = "packet-2-1-8.packet-6-1-4.packet-8-1-2"
  losses = ["2-1", "6-1", "8-1", "2-2"].map(reply => "ack-{reply}-lost").join(".")
  tab = open_at("/?message=abcdefghi&window=8&timeout=8&mishaps={delays}.{losses}", 16)
  expect menu_of(tab, css("#flight-selective_repeat-ack-2-1")) == ["ACK 2", "Reply to packet 2"]
}

const ninth_tags = css("#flight-go_back_n-packet-9-1, #flight-go_back_n-ack-9-1")

test "with 3 bits, the tags and the sender's buffer wrap, and both methods finish as before" {
  tab = open_at_end("{lost_packet}&bits=3")
  expect tab.texts(ninth_tags) == ["1 o", "ACK 1"]
  expect tab.texts(css(".ticks [aria-pressed=true] .bar")) == ["44", "37"]
  numbers = List.filled_by(12, at => {
    tab.attribute(css(".go_back_n .sender .cell:nth-child({at + 1})"), "data-number") else ""
  })

  expect numbers.join(" ") == "0 1 2 3 4 5 6 7 0 1 2 3"
}

test "a link's invalid bits leave the numbers unlimited" {
  tab = open_at_end("{lost_packet}&bits={each("0", "5", "x")}")
  expect tab.texts(ninth_tags) == ["9 o", "ACK 9"]
}
