import test_tabs { BrowserTab, css, open_tab }
import ../rules/address
import ../rules/model { Line, Record, textbook }
import ../rules/narrowing { Narrowing }
import ../rules/samples { Sample }
import ../rules/scenario { Scenario }
import ../rules/settings { Settings }
import ../testing/steps { open_at_end }

with test_tabs

fn is_in_view(tab: BrowserTab, selector: Str) -> Bool {
  frame = tab.bounding_box(css("#ladders"))
  frame.y <= tab.bounding_box(css(selector)).y < frame.y + frame.height
}

test "the ladders scroll to follow the clock, and then to the report" {
  tab = open_tab("/")
  tab.resize(1280, 640)
  tab.type("Time", "40")
  expect is_in_view(tab, ".present")
  tab.click("Skip to the end")
  expect is_in_view(tab, ".report h2")
  tab.click("Rewind to the start")
  expect is_in_view(tab, ".present")
}

// What the buffers' captions should say at this tick, by the textbook.
fn captions(scenario: Scenario, expected: Record, tick: Int) -> List<Text> {
  snapshot = expected.snapshots[tick]
  packets = expected.lines.filter(line => line.trip.leg == :packet and line.departs <= tick)
  [
    "{packets.size} sent",
    "{packets.size - Set.of(packets.map(line => line.number)).size} resent",
    "{snapshot.out} of {snapshot.window} out",
    "“{scenario.message.first_bytes(snapshot.delivered)}”",
  ]
}

fn tag(scenario: Scenario, line: Line) -> Text {
  carried = if scenario.bits is some(bits) { line.number % 2.pow(bits) } else { line.number }
  match line.trip.leg {
    :packet => "{carried} {Char(scenario.message[line.number])}"
    :ack => "ACK {carried}"
  }
}

// The report's rows, below its list of what was sent again. Each name says what its figure counts.
fn figures(scenario: Scenario, expected: Record) -> List<Text> {
  last_tick = expected.snapshots.size - 1
  ending = if expected.finish is some(tick) { "tick {tick}" } else { "stopped at tick {last_tick}" }
  [
    "Resends when an earlier copy wasn't lost: {expected.needless}",
    "Discarded as out of order: {expected.discarded}",
    "Timeouts: {expected.timeouts.size}",
    "Packets sent in all: {expected.lines.count(line => line.trip.leg == :packet)}",
    "All acknowledged at: {ending}",
    "Mishaps met: {expected.lines.count(line => scenario.mishaps.has(line.trip))}",
  ]
}

fn expect_textbook_page(settings: Settings, narrowing: Narrowing?) {
  scenario = Sample { count: 8, settings, clicks: 12, seed: 1, narrowing }.scenario()
  expected = textbook(8, settings, scenario.mishaps, narrowing)
  lane = ".{settings.method.name}"
  mishaps = address.write_mishaps(scenario.mishaps)
  narrow = narrowing.map(it => address.write_narrowing(it)) else ""
  tab = open_tab("/?message={scenario.message}&mishaps={mishaps}&narrow={narrow}")
  tab.type("Window size", "{settings.window}")
  tab.type("Timeout", "{settings.timeout}")
  if settings.bits is some(bits) { tab.type("Sequence numbers", "{bits} bits") }
  expect (expected.stop is none) == (settings.bits is none)
  for tick in reverse 0..expected.snapshots.size {
    tab.type("Time", "{tick}")
    expect tab.texts(css("{lane} :is(.tally span, .in-use, .delivered-text)"))
      == captions(scenario, expected, tick)
  }

  tab.click("Skip to the end")
  expect tab.texts(css("{lane} .tag")) == expected.lines.map(line => tag(scenario, line))
  names = tab.texts(css(".report td:first-child"))
  column = tab.texts(css(".report td:nth-child({Int(settings.method) + 2})"))
  expect List.filled_by(names.size, at => "{names[at]}: {column[at]}")[1..]
    == figures(scenario, expected)
}

test "through a storm of mishaps, the page shows what the textbook says at every tick" {
  set_time_limit(2m)
  settings = each(
    Settings { method: :go_back_n, window: 5, timeout: 7 },
    Settings { method: :selective_repeat, window: 3, timeout: 9 },
    Settings { method: :go_back_n, window: 5, timeout: 7, bits: 2 },
    Settings { method: :selective_repeat, window: 3, timeout: 9, bits: 2 },
  )

  expect_textbook_page(settings, none)
}

test "the page shows what the textbook says at every tick of a storm with a narrowing" {
  set_time_limit(2m)
  settings = Settings { method: each(Method.go_back_n, :selective_repeat), window: 5, timeout: 9 }
  expect_textbook_page(settings, Narrowing { tick: 6, size: 2 })
}

// These are the narrowest screens with one method, with both, and with the sidebar too.
test "no text of the stage is cut off at its side, whatever the letters" {
  set_time_limit(2m)
  tab = open_at_end("/?message={each("W", "😀", "語", "a%09").repeat(24)}&window=8")
  for width in [320, 740, 1120] {
    tab.resize(width, 740)
    parts = ["html", "#ladders", ".ends", ".delivered-text", ".commentary", ".report", ".transport"]
    expect parts.filter(part => tab.overflows_horizontally(css(part))) == []
  }
}

test "scrolling the ladders stops the clock" {
  tab = open_tab("/")
  tab.click("Play")
  expect tab.is_visible("Pause")
  tab.scroll_by(css("#ladders"), 0.0, 50.0)
  expect tab.is_visible("Play")
}
