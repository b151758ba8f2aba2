import test_tabs { BrowserTab, css, open_tab }
import ../display/buffer { CellState }
import ../testing/addresses { lost_packet, no_mishaps }
import ../testing/steps { open_at }

with test_tabs

fn letters_in(tab: BrowserTab, selector: Str) -> Text { tab.texts(css(".ends{selector}")).join("") }

// Packet 2 of "Packet storm" was lost, and packets 3, 4 and 5 have arrived.
fn open_after_the_loss() -> BrowserTab {
  tab = open_tab("/")
  tab.set_reduced_motion(true)
  tab.type("Time", "14")
  tab
}

test "go-back-N's receiver has kept nothing past the gap" {
  tab = open_after_the_loss()
  expect letters_in(tab, ".go_back_n .acknowledged") == "Pa"
  expect letters_in(tab, ".go_back_n .waiting") == "cket"
  expect letters_in(tab, ".go_back_n .unsent") == "␣storm"
  expect letters_in(tab, ".go_back_n .receiver .cell") == "Pa"
  expect tab.texts(css(".go_back_n .tally span")) == ["6 sent", "0 resent"]
}

test "selective repeat's receiver holds what came early, but hasn't delivered it" {
  tab = open_after_the_loss()
  expect letters_in(tab, ".selective_repeat .acknowledged") == "Pak"
  expect letters_in(tab, ".selective_repeat .resent") == "c"
  expect letters_in(tab, ".selective_repeat .held") == "ket"
  expect tab.texts(css(".selective_repeat .tally span")) == ["7 sent", "1 resent"]
  expect tab.texts(css(".in-use")) == ["4 of 4 out", "3 of 4 out"]
  expect tab.texts(css(".delivered-text")) == ["“Pa”", "“Pa”"]
  tab.type("Time", "16")
  expect tab.texts(css(".delivered-text")) == ["“Pa”", "“Packet”"]
}

test "go-back-N shows one timer, and selective repeat one for each packet that's out" {
  tab = open_after_the_loss()
  expect tab.count(css(".selective_repeat .timer")) == 3

  // It was restarted by ACK 1 at tick 9, so half of its ten ticks are left.
  expect tab.attribute(css(".go_back_n .timer span"), "style") == "width: 50%;"
}

// The numbers of the cells whose middles are inside the window's frame.
fn framed_cells(tab: BrowserTab, strip: Str) -> List<Int> {
  frame = tab.bounding_box(css("{strip} .window"))
  List.filled_by(12, number => Int(number)).filter(number => {
    cell = tab.bounding_box(css("{strip} [data-number='{number}']"))
    frame.x < cell.x + cell.width / 2.0 < frame.x + frame.width
  })
}

test "each window's frame is round the right cells" {
  tab = open_after_the_loss()
  expect framed_cells(tab, ".go_back_n .sender") == [2, 3, 4, 5]
  expect framed_cells(tab, ".go_back_n .receiver") == [2]
  expect framed_cells(tab, ".selective_repeat .receiver") == [2, 3, 4, 5]
}

test "after go-back-N's timeout, its packets wait their turn to be resent" {
  tab = open_at("/", 20)
  expect letters_in(tab, ".go_back_n .resent") == "ck"
  expect letters_in(tab, ".go_back_n .overdue") == "et"
}

test "a packet that has timed out still counts as out" {
  // Go-back-N has resent packet 2, and packets 3, 4 and 5 are waiting their turn.
  tab = open_tab("/")
  expect tab.value("Time") == "19"
  expect letters_in(tab, ".go_back_n .overdue") == "ket"
  expect tab.texts(css(".in-use")) == ["4 of 4 out", "1 of 4 out"]
}

test "a timer is drawn under its own packet" {
  tab = open_at("/?message=abcd", 9)
  expect tab.attribute(css(".go_back_n .timer"), "style") == "left: 50%; width: 25%;"
}

test "each timer runs down from its own start, over the chosen timeout" {
  // The packets left at ticks 0, 1 and 2.
  tab = open_at("/?message=abc&timeout=20", 5)
  widths = [3, 2, 1].map(place => {
    tab.attribute(css(".selective_repeat .timer:nth-last-child({place}) span"), "style") else ""
  })

  expect widths == ["width: 75%;", "width: 80%;", "width: 85%;"]
}

test "a phone shows the end of a delivered text whose letters are wide" {
  tab = open_tab("/?message={"😀".repeat(23)}!")
  tab.resize(360, 740)
  tab.click("Skip to the end")
  expect not tab.overflows_horizontally(css(".delivered-text"))
}

test "a cell's tip names its packet and its state" {
  tab = open_after_the_loss()
  expect tab.attribute(css(".selective_repeat .sender .resent"), "data-tip") == "Packet 2: resent"
}

fn in_use_at(tab: BrowserTab, tick: Int) -> List<Text> {
  tab.type("Time", "{tick}")
  tab.texts(css(".in-use"))
}

test "a narrowing changes the sender's window from its tick on, but not the receiver's" {
  tab = open_tab("{no_mishaps}&narrow=2-2")
  tab.set_reduced_motion(true)
  expect in_use_at(tab, 1) == ["2 of 4 out", "2 of 4 out"]
  expect in_use_at(tab, 2) == ["2 of 2 out", "2 of 2 out"]
  for method in Method.all { expect framed_cells(tab, ".{method.name} .sender") == [0, 1] }
  expect framed_cells(tab, ".selective_repeat .receiver") == [0, 1, 2, 3]
}

test "a narrowing comes after its tick's ACKs, and before its sending" {
  tab = open_tab("{no_mishaps}&narrow=8-3")
  expect in_use_at(tab, 7) == ["4 of 4 out", "4 of 4 out"]
  expect in_use_at(tab, 8) == ["3 of 3 out", "3 of 3 out"]
  expect tab.texts(css(".tally span:first-child")) == ["4 sent", "4 sent"]
  tab.type("Time", "9")
  for method in Method.all { expect tab.is_visible("{method.title}: Packet 4 at tick 9") }
}

test "with more out than the new size, the window closes as ACKs come and is never exceeded" {
  tab = open_tab("{no_mishaps}&narrow=5-2")
  for (tick, size) in [(5, 4), (7, 4), (8, 3), (9, 2), (10, 2)] {
    expect in_use_at(tab, tick) == List.filled(2, "{size} of {size} out")
  }

  for method in Method.all { expect tab.is_visible("{method.title}: Packet 4 at tick 10") }
}

test "each method's window closes as far as its own unacknowledged packets allow" {
  // Go-back-N has packets 2 to 5 out at tick 19, and selective repeat just packet 2.
  tab = open_tab("{lost_packet}&narrow=19-2")
  expect in_use_at(tab, 19) == ["4 of 4 out", "1 of 2 out"]
}

// What a screen reader is told of each cell in this buffer.
fn spoken(tab: BrowserTab, strip: Str) -> List<Text> {
  List.filled_by(tab.count(css("{strip} .cell")), at => {
    tab.name_of(css("{strip} [role=img]:nth-child({at + 1})"))
  })
}

test "a screen reader finds each cell's packet and state" {
  tab = open_tab("/")
  expect spoken(tab, ".go_back_n .sender") == [
    "Packet 0: acknowledged, letter P",
    "Packet 1: acknowledged, letter a",
    "Packet 2: resent, letter c",
    "Packet 3: timed out, letter k",
    "Packet 4: timed out, letter e",
    "Packet 5: timed out, letter t",
    "Packet 6: not sent, space",
    "Packet 7: not sent, letter s",
    "Packet 8: not sent, letter t",
    "Packet 9: not sent, letter o",
    "Packet 10: not sent, letter r",
    "Packet 11: not sent, letter m",
  ]
  tab.type("Time", "13")
  expect spoken(tab, ".selective_repeat .sender")[4..6]
    == ["Packet 4: awaiting ACK, letter e", "Packet 5: awaiting ACK, letter t"]
  expect spoken(tab, ".selective_repeat .receiver")[..6] == [
    "Packet 0: delivered, letter P",
    "Packet 1: delivered, letter a",
    "Packet 2: not received",
    "Packet 3: held, letter k",
    "Packet 4: held, letter e",
    "Packet 5: held, letter t",
  ]
}

test "at every tick, each cell tells a screen reader the state that it shows" {
  set_time_limit(2m)
  tab = open_tab("/?message=abc&timeout=5&mishaps=packet-0-1-lost")
  var told = Set<CellState>()
  for tick in 0..=13 {
    tab.type("Time", "{tick}")
    counts = CellState.all.map(state => {
      tab.count(css(".ends .{state.name}[role=img][aria-label*=': {state.meaning}']"))
    })

    expect counts.sum() == tab.count(css(".ends .cell"))
    for at, state in CellState.all {
      if counts[at] > 0 { told.add(state) }
    }
  }

  expect told.size == CellState.all.size
}

test "no cell is hidden from a screen reader, or announced as it changes" {
  tab = open_tab("/")
  tab.click("Play")
  around = "[aria-hidden], [aria-live], [role=alert], [role=status], [role=log], output"
  expect tab.count(css(".ends .cell")) == 48
  expect tab.count(css(".ends .cell:is({around}, :is({around}) *)")) == 0
}

test "a cell's name for screen readers adds the number that it carries" {
  tab = open_tab("/?message=abc&window=1&bits=1")
  expect spoken(tab, ".go_back_n .receiver")
    == ["Packet 0: not received", "Packet 1: not received", "Packet 2 (number 0): not received"]
}

test "the window closes by stages even when few packets are out" {
  // Selective repeat has just packets 0 and 7 out.
  losses = "packet-0-1-lost.packet-7-1-lost"
  tab = open_tab("/?message=Packet%20storm&window=8&timeout=20&mishaps={losses}&narrow=16-2")
  expect in_use_at(tab, 16)[1] == "2 of 8 out"
}

test "a narrowing doesn't slow resends" {
  tab = open_tab("/?message=Packet%20storm&window=8&mishaps=packet-0-1-lost&narrow=8-1")
  expect in_use_at(tab, 17)[0] == "8 of 8 out"
  expect tab.texts(css(".go_back_n .tally span")) == ["16 sent", "8 resent"]
}

test "a window that slides and narrows at one tick is framed where it ends up" {
  tab = open_tab("{no_mishaps}&narrow=8-3")
  tab.set_reduced_motion(true)
  tab.type("Time", "7")
  for method in Method.all {
    expect framed_cells(tab, ".{method.name} .sender") == [0, 1, 2, 3]
  }

  tab.type("Time", "8")
  for method in Method.all {
    expect framed_cells(tab, ".{method.name} .sender") == [1, 2, 3]
  }

  expect framed_cells(tab, ".selective_repeat .receiver") == [4, 5, 6, 7]
}
