import test_tabs { css, open_tab }

test "the help explains the mix-up's mark, the safe windows and a packet's lifetime"
    with test_tabs {
  tab = open_tab("/")
  tab.click("How it works")
  expect tab.has_text(css("dialog p:has(.mix-up-mark)"), "This marks a mix-up")
  expect tab.texts(css("dialog sup")) == ["k", "k", "k−1"]
  expect tab.has_text(css("dialog"), "limit how long a packet can live")
}

test "the help mentions the control that narrows the window" with test_tabs {
  tab = open_tab("/")
  tab.click("How it works")
  expect tab.has_text(css("dialog"), "“Narrow window” gives both senders a smaller window")
}

test "the help says which copies the report counts as not lost" with test_tabs {
  tab = open_tab("/")
  tab.click("How it works")
  expect tab.has_text(css("dialog"), "A copy that's discarded or late counts as not lost.")
}
