import test_tabs { BrowserTab, css, open_tab, role, wait }
import ../testing/addresses { no_mishaps }
import ../testing/steps { open_at, open_at_end }

with test_tabs

fn row_at(tab: BrowserTab, side: Str, tick: Int) -> Text {
  tab.texts(css("{side} [data-tick='{tick}'] span")).join(" ")
}

test "the margins record each window as it changes" {
  tab = open_at_end("/")
  expect row_at(tab, ".go_back_n .sending", 8) == "1 2 3 4"
  expect row_at(tab, ".go_back_n .sending", 11) == ""
  expect row_at(tab, ".go_back_n .sending", 44) == "done"
  expect row_at(tab, ".go_back_n .receiving", 5) == "a"
  expect row_at(tab, ".go_back_n .receiving", 7) == "discarded"
  expect row_at(tab, ".selective_repeat .receiving", 7) == "2 k 4 5"
  expect row_at(tab, ".selective_repeat .receiving", 16) == "c k e t"
}

test "a timeout's bar runs for ten ticks from when its timer was started" {
  tab = open_at_end("/")
  expect tab.attribute(css(".go_back_n .timeout"), "style") == "top: 220px; height: 220px;"
  expect tab.attribute(css(".selective_repeat .timeout"), "style") == "top: 66px; height: 220px;"
}

test "the page opens at the first timeout, whose bar is as long as the chosen one" {
  tab = open_tab("/?message=a&timeout=12&mishaps=packet-0-1-lost.packet-0-2-lost")
  expect tab.is_visible("Tick 12 of 32")
  expect tab.count(css(".go_back_n .timeout")) == 1
  expect tab.attribute(css(".go_back_n .timeout"), "style") == "top: 22px; height: 264px;"
  tab.click("Skip to the end")
  expect tab.count(css(".go_back_n .timeout")) == 2
}

test "an alarm's tip gives its tick" {
  tab = open_tab("/")
  tab.point_at(css(".selective_repeat .timeout [data-tip]"), 10.0, 10.0)
  wait(1s)
  expect tab.texts(role(:tooltip)) == ["Timeout at tick 12"]
}

test "a timeout gets a row, though the window hasn't moved" {
  tab = open_tab("/")
  expect tab.texts(css(".go_back_n .sending [data-tick='19'] .resent")) == ["2"]
  expect tab.texts(css(".go_back_n .sending [data-tick='19'] .overdue")) == ["3", "4", "5"]
}

test "a packet that's discarded as another is delivered is still noted" {
  // At tick 7 the late packet 1 is delivered, and packet 3 is discarded.
  tab = open_tab("/")
  tab.click("Late packet")
  tab.click("Skip to the end")
  expect row_at(tab, ".go_back_n .receiving", 7) == "f discarded"
}

test "the margins show the numbers that the packets carry" {
  tab = open_at_end("/?message=abcdefghijk&bits=3")
  expect row_at(tab, ".go_back_n .sending", 17) == "6 7 0 1"
  expect row_at(tab, ".selective_repeat .receiving", 14) == "g 7 0 1"
}

test "the sender's margin has a row for a narrowing, and keeps the new size" {
  tab = open_at_end("{no_mishaps}&narrow=2-2")
  for method in Method.all {
    expect [1, 2, 8].map(tick => row_at(tab, ".{method.name} .sending", tick))
      == ["0 1 2 3", "0 1", "1 2"]
  }

  expect row_at(tab, ".selective_repeat .receiving", 4) == "P 1 2 3"
}

test "a window that slides and narrows at one tick has one row, and then slides at its new size" {
  tab = open_at("{no_mishaps}&narrow=8-3", 9)
  for method in Method.all {
    expect [8, 9].map(tick => row_at(tab, ".{method.name} .sending", tick)) == ["1 2 3", "2 3 4"]
  }
}
