import test_tabs { BrowserTab, css, open_tab, wait }

with test_tabs

fn open_at_start() -> BrowserTab {
  tab = open_tab("/")
  tab.set_frame_rate(20)
  tab.click("Rewind to the start")
  tab
}

test "playing moves the clock at the chosen speed, and pausing stops it" {
  tab = open_at_start()
  tab.click("Play")
  wait(2300ms)
  tab.click("Pause")
  wait(5s)
  expect tab.is_visible("Tick 4 of 44")
  tab.type("Speed", "Fast")
  tab.click("Rewind to the start")
  tab.click("Play")
  wait(1100ms)
  expect tab.is_visible("Tick 6 of 44")
}

test "playing stops at the end, and Replay starts from the top" {
  tab = open_at_start()
  tab.type("Time", "42")
  tab.click("Play")
  wait(5s)
  expect tab.is_visible("Tick 44 of 44")
  tab.click("Replay")
  wait(800ms)
  expect tab.is_visible("Tick 1 of 44")
}

test "a step skips the ticks at which nothing happens, and stops at each end" {
  tab = open_at_start()
  tab.click("Step back")
  expect tab.is_visible("Tick 0 of 44")
  tab.type("Time", "13")
  tab.click("Step forward")
  expect tab.is_visible("Tick 16 of 44")
  tab.click("Step back")
  expect tab.is_visible("Tick 13 of 44")
  tab.click("Skip to the end")
  tab.click("Step forward")
  expect tab.is_visible("Tick 44 of 44")
}

test "a step pauses the clock" {
  tab = open_at_start()
  tab.click("Play")
  tab.click("Step forward")
  wait(3s)
  expect tab.is_visible("Tick 1 of 44")
}

test "the timeline marks each loss and timeout" {
  // The packet is lost at tick 2, resent at 12 and acknowledged at 20.
  tab = open_tab("/?message=a&timeout=12&mishaps=packet-0-1-lost")
  expect tab.attribute(css(".landmarks.go_back_n .loss"), "style") == "left: 10%;"
  expect tab.attribute(css(".landmarks.selective_repeat .alarm"), "style") == "left: 60%;"
}

test "each method has its own marks on the timeline" {
  tab = open_tab("/")
  tips = Method.all.map(it => tab.attribute(css(".landmarks.{it.name} .alarm"), "data-tip") else "")
  expect tips == ["Go-back-N: timeout at tick 19", "Selective repeat: timeout at tick 12"]
}

test "the slow speed is three ticks in four seconds, and only a step's commentary is announced" {
  tab = open_at_start()
  tab.type("Speed", "Slow")
  tab.click("Play")
  wait(4600ms)
  expect tab.is_visible("Tick 3 of 44")
  expect tab.count(css(".commentary[aria-live=off]")) == 2
  tab.click("Step forward")
  expect tab.count(css(".commentary[aria-live=polite]")) == 2
}
