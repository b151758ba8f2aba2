import test_tabs { BrowserTab, css, open_tab, wait }
import ../testing/addresses { no_mishaps }
import ../testing/steps { report_row }

with test_tabs

fn narrow(tab: BrowserTab, tick: Int, size: Int) {
  tab.type("Time", "{tick}")
  tab.click("Narrow window")
  tab.click(size.with_noun("packet", "packets"))
}

// Skips to the end, and gives how each method's run ended.
fn play_out(tab: BrowserTab) -> List<Text> {
  tab.click("Skip to the end")
  report_row(tab, "All acknowledged at")
}

test "the control offers each size below the chosen window, and is disabled if there's none" {
  tab = open_tab(no_mishaps)
  tab.click("Narrow window")
  expect tab.texts(css("[role=menuitem]")) == ["1 packet", "2 packets", "3 packets"]
  tab.press("escape")
  tab.type("Window size", "1")
  expect tab.is_disabled("Narrow window")
}

test "a narrowing replays from the clock's tick, goes in the link, and is undone by Back" {
  tab = open_tab(no_mishaps)
  narrow(tab, 2, 2)
  expect tab.is_visible("Tick 2 of 49") and tab.is_visible("Pause")
  expect tab.address().ends_with("&narrow=2-2")
  expect play_out(tab) == ["tick 49", "tick 49"]
  expect report_row(tab, "Sent again") == ["nothing", "nothing"]
  expect tab.is_visible("Go-back-N: Packet 2 at tick 8")
  expect tab.is_visible("Selective repeat: Packet 2 at tick 8")
  tab.back()
  expect play_out(tab) == ["tick 27", "tick 27"]
}

test "a second narrowing replaces the first, and replays from the earlier of their ticks" {
  tab = open_tab("{no_mishaps}&narrow=8-3")
  expect play_out(tab) == ["tick 34", "tick 34"]
  narrow(tab, 20, 2)
  expect tab.value("Time") == "8" and tab.address().ends_with("&mishaps=&narrow=20-2")
  narrow(tab, 0, 1)
  expect tab.texts(css(".mishaps li span")) == ["Window narrows to 1 at tick 0"]
  expect tab.value("Time") == "0" and play_out(tab) == ["tick 96", "tick 96"]
  tab.back()
  expect tab.address().ends_with("&narrow=20-2")
}

test "a narrowing isn't counted among the mishaps met" {
  tab = open_tab("/")
  narrow(tab, 2, 2)
  expect play_out(tab) == ["tick 60", "tick 59"]
  expect report_row(tab, "Sent again") == ["packets 2, 3", "packet 2"]
  expect report_row(tab, "Mishaps met") == ["1", "1"]
}

test "a narrowing leaves the receiver's window, the warning and the blame as they were" {
  tab = open_tab("/")
  tab.click("Too few numbers")
  narrow(tab, 2, 2)
  expect tab.is_visible("Unsafe window for selective repeat")
  expect play_out(tab) == ["tick 36", "stopped at tick 14"]
  expect report_row(tab, "Packets sent in all") == ["8", "4"]
  expect tab.texts(css(".delivered-text")) == ["“Encore”", "“En”"]
  expect tab.texts(css(".commentary .stop")) == [
    "Mix-up! The receiver takes packet 0 (copy 2) for packet 4, as both carry number 0. "
      + "The run stops, and too large a window is to blame.",
  ]
  narrow(tab, 0, 1)
  expect play_out(tab) == ["tick 78", "tick 78"]
  expect report_row(tab, "Packets sent in all") == ["9", "9"]
}

test "the clock holds still while the menu is open, and the keyboard can choose" {
  tab = open_tab(no_mishaps)
  tab.set_frame_rate(4)
  tab.type("Time", "2")
  tab.click("Play")
  tab.press_in("Narrow window", "enter")
  wait(3s)
  for key in ["right", "end", "enter"] { tab.press(key) }
  expect tab.address().ends_with("&narrow=2-3")
  expect tab.is_visible("Pause") and tab.is_focused("Narrow window")
}

test "the control and its longest menu are within reach on a phone and a short laptop" {
  set_time_limit(2m)
  (width, height) = each((320, 568), (740, 600), (1366, 680))
  tab = open_tab("{no_mishaps}&window=8")
  tab.resize(width, height)
  tab.type("Time", "9")
  controls = tab.bounding_boxes(css(".transport :is(button, input, select)"))
  for i, a in controls {
    expect controls[..i].all(b => {
      a.x >= b.x + b.width or b.x >= a.x + a.width or a.y >= b.y + b.height or b.y >= a.y + a.height
    })
  }

  tab.click("Narrow window")
  for box in controls + tab.bounding_boxes(css("[role=menuitem]")) {
    expect box.x >= 0.0 and box.x + box.width <= F64(width)
    expect box.y >= 0.0 and box.y + box.height <= F64(height)
  }

  tab.click("7 packets")
  expect tab.value("Time") == "9" and tab.address().ends_with("&narrow=9-7")
}
