import test_tabs { css, open_tab }

with test_tabs

test "the keys move the clock" {
  tab = open_tab("/")
  for (name, tick) in [("right", "20"), ("left", "19"), ("end", "44"), ("home", "0")] {
    tab.press(name)
    expect tab.value("Time") == tick
  }

  tab.press("p")
  expect tab.is_visible("Pause")
}

test "a slider, a menu and the help each keep their own keys" {
  tab = open_tab("/")
  tab.click("Go-back-N: Packet 4 at tick 8")
  for name in ["end", "right", "p", "escape"] { tab.press(name) }
  tab.click("How it works")
  expect tab.has_text(css("dialog"), "Play or pause")
  tab.press("end")
  tab.click("Close")
  expect tab.value("Time") == "19" and tab.is_visible("Play")
  tab.press_in("Window size", "right")
  expect tab.value("Window size") == "5"
}
