import test_tabs { BrowserTab, open_tab, wait }

with test_tabs

fn open_sheet(address: Str) -> BrowserTab {
  tab = open_tab(address)
  tab.set_frame_rate(4)
  tab.resize(360, 740)
  tab.click("Set up")
  tab
}

test "the classic case that's already chosen also starts when the sheet is closed" {
  tab = open_sheet("/")
  tab.click("Lost packet")
  wait(5s)
  tab.click("Done")
  expect tab.value("Time") == "0" and tab.is_visible("Pause")
}

type Change = lesson | other_lesson | window | window_back | surprise

fn make(tab: BrowserTab, change: Change) {
  match change {
    :lesson => tab.click("Lost packet")
    :other_lesson => tab.click("Lost ACK")
    :window => tab.type("Window size", "5")
    :window_back => for size in ["3", "4"] { tab.type("Window size", size) }
    :surprise => tab.click("Surprise me")
  }
}

test "any changes in the sheet are replayed from the start, even if they cancel out" {
  set_time_limit(2m)
  tab = open_sheet("/")
  make(tab, Change.all[each(0..Change.all.size)])
  make(tab, each(Change.lesson, :window_back))
  wait(2s)
  tab.click("Done")
  expect tab.value("Time") == "0" and tab.is_visible("Pause")
}

test "a look at the sheet leaves the clock where it was, even after an earlier change" {
  tab = open_sheet("/")
  tab.click("Lost ACK")
  tab.click("Done")
  tab.type("Time", "9")
  tab.click("Set up")
  wait(2s)
  tab.press("escape")
  expect tab.value("Time") == "9" and tab.is_visible("Play")
}
