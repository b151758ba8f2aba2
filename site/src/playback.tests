import test_tabs { css, open_tab, wait }
import ./testing/steps { open_at_end }

with test_tabs

const play_button = css(".play")
const widest_bars = "Packets resent with window 8: Go-back-N 8, Selective repeat 1"
const second_copy = "Go-back-N: Packet 2 (copy 2) at tick 19"

test "the play button gets the focus after Enter on a chart's bars" {
  tab = open_at_end("/")
  tab.set_frame_rate(4)
  tab.press_in(widest_bars, "enter")
  expect tab.value("Window size") == "8"
  expect tab.is_focused(play_button)
}

test "the play button gets the focus when losing a packet takes its tag away" {
  set_time_limit(2m)
  tab = open_at_end("/")
  tab.set_frame_rate(4)
  tab.resize(1366, 680)
  tab.type("Speed", "Fast")
  tab.click("Fold the report")
  tab.scroll_by(css("#ladders"), 0.0, -400.0)
  tab.press_in(second_copy, "enter")
  tab.press_in("Lose it", "enter")
  expect tab.is_focused(play_button)
  wait(10s)
  expect tab.is_visible("Tick 54 of 54") and tab.is_focused(play_button)
  expect tab.is_visible("Open the report") and not tab.is_visible(css(".report table"))
}

test "whatever takes the focused control away, the play button gets the focus" {
  set_time_limit(2m)
  tab = open_at_end("/")
  tab.set_frame_rate(4)
  (control, key) = each(
    (widest_bars, "space"),
    ("Ticks to finish with window 4: Go-back-N 44, Selective repeat 37", "enter"),
    (widest_bars, "p"),
    ("Fold the report", "p"),
    ("Fold the report", "left"),
    ("Let through: Packet 2", "enter"),
    ("Clear", "enter"),
  )

  tab.press_in(control, key)
  wait(1s)
  expect tab.is_focused(play_button)
}

test "the play button gets the focus when Back takes a tag away" {
  tab = open_at_end("/")
  tab.set_frame_rate(4)
  tab.click("Wide window")
  tab.click("Skip to the end")
  tab.focus(css("#flight-go_back_n-packet-15-1"))
  tab.back()
  expect tab.is_focused(play_button)
}

test "a control that outlasts the replay keeps the focus" {
  set_time_limit(2m)
  tab = open_at_end("/")
  tab.set_frame_rate(4)
  (control, key) = each(
    ("Message", "x"),
    ("Window size", "right"),
    ("Lost ACK", "enter"),
    ("Surprise me", "enter"),
    (second_copy, "p"),
  )

  tab.press_in(control, key)
  wait(1s)
  expect tab.is_visible("Pause") and tab.is_focused(control)
}

test "a tag that outlasts the replay gets the focus back from its menu" {
  tab = open_at_end("/")
  tab.set_frame_rate(4)
  tab.press_in("Go-back-N: Packet 1 at tick 1", "enter")
  tab.press_in("Lose it", "enter")
  wait(1s)
  expect tab.is_focused("Go-back-N: Packet 1 at tick 1, lost")
}

test "a replay doesn't take the focus if nothing had it" {
  tab = open_tab("/")
  for key in ["end", "p"] { tab.press(key) }
  expect tab.is_visible("Pause") and not tab.is_focused(play_button)
}

test "the focus stays in a phone's sheet, and goes back to its button when the replay begins" {
  tab = open_at_end("/")
  tab.set_frame_rate(4)
  tab.resize(360, 740)
  tab.click("Set up")
  tab.press_in("Let through: Packet 2", "enter")
  expect tab.count(css("dialog :focus")) == 1
  tab.press_in("Done", "enter")
  wait(1s)
  expect tab.is_visible("Pause") and tab.is_focused("Set up")
}

test "the play button gets the focus when Back disables the button of a menu that was clicked open" {
  tab = open_tab("/")
  for button in ["Stop and wait", "Lost packet", "Narrow window"] { tab.click(button) }
  tab.back()
  expect tab.is_focused(play_button)
}

test "the play button gets the focus when Back removes the tag of a menu that was clicked open" {
  tab = open_tab("/")
  for button in ["Lost ACK", "Skip to the end"] { tab.click(button) }
  tab.type("Time", "20")
  tab.click(css("#flight-go_back_n-packet-7-1"))
  expect tab.is_visible("Lose it")
  tab.back()
  expect tab.is_focused(play_button)
}

test "the play button gets the focus when a rewind, a replay or Back takes the table away" {
  set_time_limit(2m)
  tab = open_tab("/")
  for button in ["Lost ACK", "Skip to the end"] { tab.click(button) }
  tab.press_in("Fold the report", "tab")
  expect tab.count(css(":focus table")) == 1
  if each(some("home"), some("p"), none) is some(key) { tab.press(key) } else { tab.back() }
  expect tab.is_focused(play_button)
}

test "the focus stays in a phone's sheet when Clear disables itself" {
  tab = open_tab("/")
  tab.resize(390, 800)
  for button in ["Set up", "Clear"] { tab.tap(button) }
  expect tab.is_disabled("Clear") and tab.is_visible("Done")
  expect tab.count(css("dialog :focus:not(:disabled)")) == 1
}
