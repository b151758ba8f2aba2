import test_tabs { BrowserTab, css, open_tab }

with test_tabs

fn moving(tag: Str) -> Text { css(".crossing:has(#{tag}) .head.moving") }

// This fails if something else would get a click there.
fn point_at_middle(tab: BrowserTab, target: Str) {
  box = tab.bounding_box(target)
  tab.point_at(target, box.width / 2.0, box.height / 2.0)
}

// The heading of the menu that a click on the target's middle opens.
fn menu_of(tab: BrowserTab, target: Str) -> List<Text> {
  point_at_middle(tab, target)
  tab.click(target)
  heading = tab.texts(css(".subject b"))
  tab.press("escape")
  heading
}

test "a moving packet opens its own menu where it meets an ACK's dot" {
  tab = open_tab("/")
  tab.type("Time", "6")
  for method in Method.all {
    expect menu_of(tab, moving("flight-{method.name}-packet-3-1")) == ["Packet 3"]
    expect menu_of(tab, css("#flight-{method.name}-ack-1-1")) == ["ACK 1"]
  }

  tab.type("Time", "24")
  expect menu_of(tab, moving("flight-go_back_n-packet-4-2")) == ["Packet 4 (copy 2)"]
  expect menu_of(tab, css("#flight-go_back_n-ack-2-2")) == ["ACK 2"]
}

test "a resend opens its own menu as it leaves from under an alarm" {
  (method, tick) = each((Method.go_back_n, 19), (Method.selective_repeat, 12))
  tab = open_tab("/")
  tab.type("Time", "{tick}")
  expect menu_of(tab, moving("flight-{method.name}-packet-2-2")) == ["Packet 2 (copy 2)"]
  expect tab.is_visible(css(".{method.name} .timeout svg"))
}
