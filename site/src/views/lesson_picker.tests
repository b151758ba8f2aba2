import test_tabs { css, open_tab }

with test_tabs

test "a classic case sets everything up, and its moral goes once that's changed" {
  tab = open_tab("/")
  tab.click("Lost ACK")
  expect tab.value("Message") == "Got that?"
  expect tab.texts(css(".mishaps li span")) == ["Reply to packet 1 is lost"]
  expect tab.has_text(css(".moral"), "Go-back-N wins this one")
  tab.click("Skip to the end")
  expect tab.is_visible("Go-back-N resent nothing, and selective repeat resent 1 packet.")
  expect tab.is_visible("Go-back-N finished 6 ticks sooner.")
  expect tab.texts(css(".selective_repeat .receiving .note")) == ["duplicate"]
  tab.type("Window size", "1")
  expect not tab.is_visible(css(".moral"))
}
