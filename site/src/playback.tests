import test_tabs { BrowserTab, css, open_tab, wait }

with test_tabs

const play_button = css(".play")
const widest_bars = "Packets resent with window 8: Go-back-N 8, Selective repeat 1"
const second_copy = "Go-back-N: Packet 2 (copy 2) at tick 19"

fn open_at_end() -> BrowserTab {
  tab = open_tab("/")
  tab.set_frame_rate(4)
  tab.resize(1366, 680)
  tab.click("Skip to the end")
  tab
}

test "the play button gets the focus after Enter on a chart's bars" {
  tab = open_at_end()
  tab.press_in(widest_bars, "enter")
  expect tab.value("Window size") == "8"
  expect tab.is_focused(play_button)
}

test "the play button gets the focus when losing a packet takes its tag away" {
  set_time_limit(2m)
  tab = open_at_end()
  tab.type("Speed", "Fast")
  tab.click("Fold the report")
  tab.scroll_by(css("#ladders"), 0.0, -400.0)
  tab.press_in(second_copy, "enter")
  tab.press_in("Lose it", "enter")
  expect tab.is_focused(play_button)
  wait(10s)
  expect tab.is_visible("Tick 54 of 54") and tab.is_focused(play_button)
  expect tab.is_visible("Open the report") and not tab.is_visible(css(".report table"))
}
