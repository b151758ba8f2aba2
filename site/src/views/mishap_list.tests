import test_tabs { css, open_tab }

with test_tabs

test "mishaps are listed in order, and say which method never meets them" {
  tab = open_tab("/")
  tab.type("Time", "21")
  tab.click("Go-back-N: Packet 3 (copy 2) at tick 20")
  tab.click("Delay it by 2 ticks")
  expect tab.texts(css(".mishaps li span"))
    == ["Packet 2 is lost", "Packet 3 (copy 2) is 2 ticks late"]
  expect tab.texts(css(".mishaps small")) == ["Selective repeat never sends this."]
  tab.click("Let through: Packet 2")
  expect tab.texts(css(".mishaps small")) == ["Neither method sends this."]
  tab.click("Let through: Packet 3 (copy 2)")
  expect tab.count(css(".mishaps li")) == 0
}

test "Clear mends the link" {
  tab = open_tab("/")
  tab.click("Clear")
  expect tab.is_disabled("Clear")
  expect tab.is_visible("Tick 0 of 27")
}

test "each surprise adds one new mishap" {
  tab = open_tab("/?message=Hello")
  tab.click("Surprise me")
  expect tab.count(css(".mishaps small")) == 0
  for _ in 0..4 { tab.click("Surprise me") }
  expect tab.count(css(".mishaps li")) == 5
  tab.click("Skip to the end")
  expect tab.texts(css(".delivered-text")) == ["“Hello”", "“Hello”"]
}
