import test_tabs { BrowserTab, css, open_tab, wait }
import ../rules/lessons { Lesson }
import ../testing/steps { open_sheet }

with test_tabs

test "the classic case that's already chosen also starts when the sheet is closed" {
  tab = open_sheet("/")
  tab.click("Lost packet")
  wait(5s)
  tab.click("Done")
  expect tab.value("Time") == "0" and tab.is_visible("Pause")
}

type Change = lesson | other_lesson | window | window_back | surprise

fn make(tab: BrowserTab, change: Change) {
  match change {
    :lesson => tab.click("Lost packet")
    :other_lesson => tab.click("Lost ACK")
    :window => tab.type("Window size", "5")
    :window_back => for size in ["3", "4"] { tab.type("Window size", size) }
    :surprise => tab.click("Surprise me")
  }
}

test "any changes in the sheet are replayed from the start, even if they cancel out" {
  set_time_limit(2m)
  tab = open_sheet("/")
  make(tab, Change.all[each(0..Change.all.size)])
  make(tab, each(Change.lesson, :window_back))
  wait(2s)
  tab.click("Done")
  expect tab.value("Time") == "0" and tab.is_visible("Pause")
}

test "a look at the sheet leaves the clock where it was, even after an earlier change" {
  tab = open_sheet("/")
  tab.click("Lost ACK")
  tab.click("Done")
  tab.type("Time", "9")
  tab.click("Set up")
  wait(2s)
  tab.press("escape")
  expect tab.value("Time") == "9" and tab.is_visible("Play")
}

fn are_on_screen(tab: BrowserTab, selector: Str, height: F64) -> Bool {
  boxes = tab.bounding_boxes(css(selector))
  not boxes.is_empty() and boxes.all(box => box.y >= 0.0 and box.y + box.height <= height)
}

test "on a laptop, every classic case's controls fit without scrolling" {
  set_time_limit(2m)
  tab = open_tab("/")
  tab.resize(1366, 680)
  for lesson in Lesson.all {
    tab.click(lesson.title)
    expect are_on_screen(tab, ".sidebar :is(h1, button, input, select)", 680.0)
  }
}

test "a short phone's sheet opens at its top, and scrolls to the last control" {
  tab = open_sheet("/")
  for button in ["Too few numbers", "Done"] { tab.click(button) }
  tab.resize(320, 568)
  tab.click("Set up")
  wait(1s)
  expect are_on_screen(tab, "#message, #bits, .done", 568.0)
  expect not tab.overflows_horizontally(css("dialog"))
  tab.scroll_by(css("dialog"), 0.0, 1000.0)
  expect are_on_screen(tab, ".extras button", tab.bounding_box("Done").y)
}
