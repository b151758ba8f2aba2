import test_tabs { css, open_tab }
import ../testing/addresses { too_few_numbers }

with test_tabs

test "a classic case sets everything up, and its moral goes once that's changed" {
  tab = open_tab("/")
  tab.click("Lost ACK")
  expect tab.value("Message") == "Got that?"
  expect tab.texts(css(".mishaps li span")) == ["Reply to packet 1 is lost"]
  expect tab.has_text(css(".moral"), "Go-back-N wins this one")
  tab.click("Skip to the end")
  expect tab.is_visible("Go-back-N resent nothing, and selective repeat resent 1 packet.")
  expect tab.is_visible("Go-back-N finished 6 ticks sooner.")
  expect tab.texts(css(".selective_repeat .receiving .note")) == ["duplicate"]
  tab.type("Window size", "1")
  expect not tab.is_visible(css(".moral"))
}

test "the two cases on sequence numbers set their bits" {
  tab = open_tab("/")
  tab.click("Too few numbers")
  expect tab.address() == too_few_numbers
  expect tab.has_text(css(".moral"), "half of the numbers")
  expect tab.texts(css(".setup .warning")) == ["Unsafe window for selective repeat"]
  tab.click("Stale copy")
  expect tab.value("Message") == "Boo!"
  expect tab.address().ends_with("&window=1&timeout=10&bits=1&mishaps=ack-0-1-4.packet-0-2-8")
  expect tab.has_text(css(".moral"), "how long a packet can live")
  expect tab.texts(css(".setup .warning")) == []
}

test "the other six make the numbers unlimited" {
  tab = open_tab("/")
  for lesson in Lesson.all[..6] {
    tab.click("Stale copy")
    tab.click(lesson.title)
    expect tab.value("Sequence numbers") == ""
  }
}
