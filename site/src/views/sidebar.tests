import test_tabs { BrowserTab, open_tab, wait }

with test_tabs

fn open_sheet(address: Str) -> BrowserTab {
  tab = open_tab(address)
  tab.set_frame_rate(4)
  tab.resize(360, 740)
  tab.click("Set up")
  tab
}

test "the classic case that's already chosen also starts when the sheet is closed" {
  tab = open_sheet("/")
  tab.click("Lost packet")
  wait(5s)
  tab.click("Done")
  expect tab.value("Time") == "0" and tab.is_visible("Pause")
}
