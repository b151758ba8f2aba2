import test_tabs { BrowserTab, css, open_tab }

with test_tabs

fn is_in_view(tab: BrowserTab, selector: Str) -> Bool {
  frame = tab.bounding_box(css("#ladders"))
  frame.y <= tab.bounding_box(css(selector)).y < frame.y + frame.height
}

test "the ladders scroll to follow the clock, and then to the report" {
  tab = open_tab("/")
  tab.resize(1280, 640)
  tab.type("Time", "40")
  expect is_in_view(tab, ".present")
  tab.click("Skip to the end")
  expect is_in_view(tab, ".report h2")
  tab.click("Rewind to the start")
  expect is_in_view(tab, ".present")
}
