// The steps that page tests in several files take.
import test_tabs { BrowserTab, css, open_tab }

pub fn open_at(address: Str, tick: Int) -> BrowserTab {
  tab = open_tab(address)
  tab.type("Time", "{tick}")
  tab
}

pub fn open_at_end(address: Str) -> BrowserTab {
  tab = open_tab(address)
  tab.click("Skip to the end")
  tab
}

// The page on a phone, with its sheet of controls open. Few frames make a replay quick to wait for.
pub fn open_sheet(address: Str) -> BrowserTab {
  tab = open_tab(address)
  tab.set_frame_rate(4)
  tab.resize(360, 740)
  tab.click("Set up")
  tab
}

// Go-back-N's figure in this row of the report, and then selective repeat's.
pub fn report_row(tab: BrowserTab, name: Str) -> List<Text> {
  cells = tab.texts(css(".report td"))
  at = cells.find(name) else panic("the report has no such row")
  cells[at + 1..at + 3]
}

// Unlike a plain click, this fails if something else lies over the target's middle.
pub fn point_at_middle(tab: BrowserTab, target: Str) {
  box = tab.bounding_box(target)
  tab.point_at(target, box.width / 2.0, box.height / 2.0)
}

// Clicks the target's middle, reads the heading of the menu that opens, and closes it again.
pub fn menu_of(tab: BrowserTab, target: Str) -> List<Text> {
  point_at_middle(tab, target)
  tab.click(target)
  heading = tab.texts(css(".subject > *"))
  tab.press("escape")
  heading
}
