import test_tabs { BrowserTab, css, open_tab, wait }
import ../testing/addresses { lost_packet, too_few_numbers }
import ../testing/steps { open_at_end, report_row }

with test_tabs

fn verdict_of(tab: BrowserTab) -> List<Text> { tab.texts(css(".report hgroup :is(h2, span)")) }

test "the report comes at the end, and says what each method sent again" {
  tab = open_tab("/")
  expect not tab.is_visible(css(".report"))
  tab.click("Skip to the end")
  expect verdict_of(tab) == [
    "Go-back-N resent 4 packets, and selective repeat resent 1 packet.",
    "Selective repeat finished 7 ticks sooner.",
  ]
  expect tab.texts(css(".report th")) == ["Measure", "Go-back-N", "Selective repeat"]
  expect tab.texts(css(".report td:nth-child(2)"))
    == ["packets 2, 3, 4, 5", "3", "3", "1", "16", "tick 44", "1"]
  expect tab.texts(css(".report td:nth-child(3)"))
    == ["packet 2", "0", "0", "1", "13", "tick 37", "1"]
}

test "a clean link is a draw" {
  tab = open_tab("/")
  tab.click("Clear")
  tab.click("Skip to the end")
  expect verdict_of(tab)
    == ["Neither method had to send anything again.", "They finished together."]
}

test "a method has finished at its last new ACK, even if a spare copy is still crossing" {
  tab = open_at_end("/?message=a&timeout=5")
  expect tab.is_visible("Tick 13 of 13")
  expect verdict_of(tab) == ["Each method resent 1 packet.", "They finished together."]
  expect tab.texts(css(".report td:nth-child(2)"))
    == ["packet 0", "1", "0", "1", "2", "tick 8", "0"]
}

test "every extra copy is reported, and is needless once any earlier copy got through" {
  // Copy 1 is lost. Copy 2 leaves at tick 10 and arrives, but its ACK is lost. Copy 3 leaves at 20.
  tab = open_at_end("/?message=a&timeout=10&mishaps=packet-0-1-lost.ack-0-2-lost")
  expect verdict_of(tab) == ["Each method resent 2 packets.", "They finished together."]
  for column in [2, 3] {
    expect tab.texts(css(".report td:nth-child({column})"))
      == ["packet 0 (×2)", "1", "0", "2", "3", "tick 28", "2"]
  }

  expect tab.texts(css(".tally span")) == ["3 sent", "2 resent", "3 sent", "2 resent"]
  expect tab.texts(css(".go_back_n .resend .tag")) == ["0 a", "0 a"]
}

test "the row of needless resends is named for what it counts" {
  // Both copies that are lost get resent, but packet 3's first had arrived and been discarded.
  name = "Resends when an earlier copy wasn't lost"
  tab = open_at_end("{lost_packet}.packet-3-2-lost")
  expect report_row(tab, name) == ["7", "0"]
  expect report_row(open_at_end("/"), name) == ["3", "0"]
}

test "the report says that a mishap struck only go-back-N" {
  tab = open_at_end("/?message=abcd&mishaps=packet-0-1-lost.packet-1-2-lost")
  expect report_row(tab, "All acknowledged at") == ["tick 38", "tick 18"]
  expect tab.texts(css(".report hgroup .luck"))
    == ["Their luck differed: 1 mishap struck only go-back-N, and 0 struck only selective repeat."]
  expect report_row(tab, "Mishaps met") == ["2", "1"]
}

test "a mishap that neither method meets counts nowhere" {
  tab = open_at_end("/?message=abcd&mishaps=packet-0-1-lost.packet-0-5-lost")
  expect report_row(tab, "All acknowledged at") == ["tick 21", "tick 18"]
  expect not tab.has_text(css(".report"), "luck")
  expect report_row(tab, "Mishaps met") == ["1", "1"]
}

test "luck differs when the methods meet as many mishaps, but not the same ones" {
  tab = open_at_end(
    "/?message=abcd&mishaps=ack-0-1-lost.packet-0-2-lost.packet-2-1-lost.packet-3-2-lost"
  )
  expect report_row(tab, "All acknowledged at") == ["tick 45", "tick 28"]
  expect tab.texts(css(".report hgroup .luck"))
    == ["Their luck differed: 1 mishap struck only go-back-N, and 1 struck only selective repeat."]
  expect report_row(tab, "Mishaps met") == ["3", "3"]
}

// How many pixels of the ladders show above the report.
fn room_for_ladders(tab: BrowserTab) -> F64 {
  tab.bounding_box(css(".report")).y - tab.bounding_box(css("#ladders")).y
}

fn is_all_in_view(tab: BrowserTab, selector: Str) -> Bool {
  frame = tab.bounding_box(css("#ladders"))
  box = tab.bounding_box(css(selector))
  frame.y <= box.y and box.y + box.height <= frame.y + frame.height
}

test "on a laptop, folding the report makes room for the ladders" {
  tab = open_tab("/")
  tab.resize(1366, 680)
  tab.click("Skip to the end")
  tab.click("Fold the report")
  expect room_for_ladders(tab) >= 300.0
  expect is_all_in_view(tab, ".report hgroup")
  expect tab.is_visible("Tick 44 of 44")
}

// These are the narrowest screen, the narrowest with both methods, and a laptop's.
test "on any screen, the report folds to its whole verdict and opens again, and the clock stays" {
  set_time_limit(2m)
  tab = open_at_end("/?message=abcd&mishaps=packet-0-1-lost.packet-1-2-lost")
  (width, least_room) = each((320, 50.0), (740, 220.0), (1366, 300.0))
  tab.resize(width, 680)
  whole_verdict = tab.texts(css(".report hgroup"))
  tab.press_in("Fold the report", "enter")
  expect tab.count(css(".report :is(table, .charts)")) == 0
  expect tab.texts(css(".report hgroup")) == whole_verdict
  expect tab.has_text(css(".luck"), "1 mishap struck only go-back-N")
  expect is_all_in_view(tab, ".report hgroup") and room_for_ladders(tab) >= least_room
  expect tab.is_focused("Open the report") and tab.is_visible("Tick 38 of 38")
  tab.press("space")
  expect tab.count(css(".report :is(table, .charts)")) == 2
  expect is_all_in_view(tab, ".report hgroup") and is_all_in_view(tab, ".report thead")
  expect tab.is_focused("Fold the report") and tab.is_visible("Tick 38 of 38")
}

test "the report stays as it was left, through replays and changes of scenario" {
  tab = open_tab("/?message=a")
  tab.set_frame_rate(4)
  tab.click("Skip to the end")
  for (choice, tables) in [("Fold the report", 0), ("Open the report", 1)] {
    tab.click(choice)
    tab.click("Replay")
    wait(5s)
    expect tab.is_visible(css(".report")) and tab.count(css(".report table")) == tables

    // An empty message takes the whole stage away.
    for message in ["", "b"] { tab.type("Message", message) }
    tab.click("Skip to the end")
    expect tab.is_visible(css(".report")) and tab.count(css(".report table")) == tables
  }
}

test "the verdict tells of a stop and compares nothing, until there are enough numbers" {
  tab = open_at_end(too_few_numbers)
  expect verdict_of(tab) == ["Selective repeat stopped at tick 14, with 3 letters delivered."]
  expect tab.texts(css(".delivered-text")) == ["“Encore”", "“Enc”"]
  expect report_row(tab, "Packets sent in all") == ["9", "6"]
  expect report_row(tab, "Timeouts") == ["1", "3"]
  expect report_row(tab, "All acknowledged at") == ["tick 28", "stopped at tick 14"]
  tab.type("Sequence numbers", "3 bits")
  tab.click("Skip to the end")
  expect verdict_of(tab) == ["Each method resent 3 packets.", "They finished together."]
  expect report_row(tab, "All acknowledged at") == ["tick 28", "tick 28"]
  tab.back()
  expect tab.value("Sequence numbers") == "2"
}

const stale_copy = "window=1&mishaps=ack-0-1-4.packet-0-2-8"

test "a stale copy stops both methods, even if their senders have every ACK" {
  (message, delivered) = each(("Boo!", "“Bo”"), ("ab", "“ab”"))
  tab = open_at_end("/?message={message}&bits=1&{stale_copy}")
  expect verdict_of(tab) == [
    "Go-back-N stopped at tick 22, with 2 letters delivered. "
      + "Selective repeat stopped at tick 22, with 2 letters delivered.",
  ]
  expect tab.texts(css(".delivered-text")) == [delivered, delivered]
  expect report_row(tab, "Packets sent in all")
    == List.filled(2, if message == "ab" { "3" } else { "4" })
  expect report_row(tab, "All acknowledged at") == List.filled(2, "stopped at tick 22")
}

test "a second bit makes the stale copy harmless" {
  tab = open_at_end("/?message=Boo!&bits=2&{stale_copy}")
  expect report_row(tab, "All acknowledged at") == ["tick 36", "tick 36"]
}

test "a stopped method's figures count up to the stop" {
  tab = open_at_end("{lost_packet}&bits=2")
  expect verdict_of(tab) == ["Go-back-N stopped at tick 11, with 2 letters delivered."]
  expect tab.texts(css(".report td:nth-child(2)"))
    == ["nothing", "0", "1", "0", "6", "stopped at tick 11", "1"]
  expect report_row(tab, "All acknowledged at")[1] == "tick 37"
}

test "a timer that's due later in the mix-up's tick never runs out" {
  tab = open_at_end("{lost_packet}&bits=1")
  expect tab.texts(css(".report td:nth-child(3)"))
    == ["nothing", "0", "0", "0", "6", "stopped at tick 12", "1"]
  expect tab.texts(css(".delivered-text")) == ["“Pa”", "“Pa”"]
}

test "a method doesn't meet a mishap on what it would have sent after its stop" {
  tab = open_at_end("{lost_packet}.packet-11-1-lost&bits=2")
  expect report_row(tab, "Mishaps met") == ["1", "2"]
  expect tab.texts(css(".luck"))
    == ["Their luck differed: 0 mishaps struck only go-back-N, and 1 struck only selective repeat."]
}

test "an unsafe window does no harm on a clean link" {
  tab = open_at_end("/?message=abcdefghijklmnopqrstuvwx&window=8&bits=1")
  expect tab.is_visible("Unsafe window for go-back-N and selective repeat")
  expect report_row(tab, "All acknowledged at") == ["tick 31", "tick 31"]
}
