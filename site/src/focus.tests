import test_tabs { BrowserTab, css, open_tab, wait }
import ./testing/steps { open_at_end, open_sheet }

with test_tabs

const play_button = css(".play")

// These are at the end of the opening page.
const widest_bars = "Packets resent with window 8: Go-back-N 8, Selective repeat 1"
const second_copy = "Go-back-N: Packet 2 (copy 2) at tick 19"

// These are at the end of "Lost ACK".
const tag = css("#flight-go_back_n-packet-8-1")
const line_end = css(".crossing:has(#flight-go_back_n-packet-8-1) .head")

// Each kind of thing that can have the focus, and can be taken away.
type Holder =
  | clear
  | eraser
  | tag
  | menu_by_key
  | menu_by_tag
  | menu_by_line
  | narrow_menu
  | table
  | bars
  | field
  | help
  | speed

// This is the end of "Lost ACK", and Back leads to the earlier address.
fn open_with_focus(holder: Holder, earlier: Str = "/", width: Int = 1280) -> BrowserTab {
  tab = open_tab(earlier)
  tab.set_frame_rate(4)
  for button in ["Lost ACK", "Skip to the end"] { tab.click(button) }
  tab.resize(width, 800)
  match holder {
    :clear => tab.focus("Clear")
    :eraser => tab.focus("Let through: Reply to packet 1")
    :tag => tab.focus(tag)
    :menu_by_key => tab.press_in(tag, "enter")
    :menu_by_tag => tab.click(tag)
    :menu_by_line => tab.click(line_end)
    :narrow_menu => tab.click("Narrow window")
    :table => tab.press_in("Fold the report", "tab")
    :bars => tab.focus(css(".ticks [aria-pressed=true]"))
    :field => tab.focus("Message")
    :help => tab.click("How it works")
    :speed => tab.focus("Speed")
  }

  expect tab.count(css(":focus")) == 1
  if holder == :table { expect tab.count(css(":focus table")) == 1 }
  tab
}

fn each_holder() -> Holder { Holder.all[each(0..Holder.all.size)] }

test "the play button gets the focus from a control that a key takes away" {
  set_time_limit(2m)
  tab = open_at_end("/")
  tab.set_frame_rate(4)
  (control, key) = each(
    (widest_bars, "enter"),
    (widest_bars, "space"),
    ("Ticks to finish with window 4: Go-back-N 44, Selective repeat 37", "enter"),
    (widest_bars, "p"),
    ("Fold the report", "p"),
    ("Fold the report", "left"),
    ("Let through: Packet 2", "enter"),
    ("Clear", "enter"),
  )

  tab.press_in(control, key)
  wait(1s)
  expect tab.is_focused(play_button)
}

test "the play button gets the focus when a rewind or a replay takes the table away" {
  set_time_limit(2m)
  tab = open_with_focus(:table)
  tab.press(each("home", "p"))
  expect tab.is_focused(play_button)
}

test "the play button gets the focus when losing a packet takes its tag away" {
  set_time_limit(2m)
  tab = open_at_end("/")
  tab.set_frame_rate(4)
  tab.resize(1366, 680)
  tab.type("Speed", "Fast")
  tab.click("Fold the report")
  tab.scroll_by(css("#ladders"), 0.0, -400.0)
  tab.press_in(second_copy, "enter")
  tab.press_in("Lose it", "enter")
  expect tab.is_focused(play_button)
  wait(10s)
  expect tab.is_visible("Tick 54 of 54") and tab.is_focused(play_button)
  expect tab.is_visible("Open the report") and not tab.is_visible(css(".report table"))
}

test "after Back, the play button has the focus, unless what had it is still there" {
  set_time_limit(3m)
  holder = each_holder()
  tab = open_with_focus(holder, earlier: "/?message=a&window=1")
  tab.back()
  expect tab.is_focused(match holder {
    :field => "Message"
    :help => "Close"
    :speed => "Speed"
    else => "Play"
  })
}

test "on a phone, it's the play button that gets the focus, and not the panel round the ladder" {
  set_time_limit(2m)
  holder = each(Holder.tag, :menu_by_tag, :menu_by_line, :table)
  tab = open_with_focus(holder, earlier: "/?message=a&window=1", width: 390)
  tab.back()
  expect tab.is_focused("Play")
}

test "after Back to an empty message, which has no play button, its field has the focus" {
  set_time_limit(3m)
  holder = each_holder()
  tab = open_with_focus(holder, earlier: "/?message=")
  tab.back()
  expect tab.is_focused(if holder == :help { "Close" } else { "Message" })
}

test "on a phone with no message, the button for the sheet gets the focus" {
  tab = open_sheet("/?message=")
  tab.click("Lost ACK")
  tab.click("Done")
  tab.focus(play_button)
  tab.back()
  expect tab.is_focused("Set up")
}

test "when the window shrinks to a phone's, and all is drawn anew, the play button has the focus" {
  set_time_limit(3m)
  tab = open_with_focus(each_holder())
  tab.resize(360, 740)
  expect tab.is_focused("Replay")
}

test "when a wider window takes the sheet away, the play button has the focus" {
  tab = open_sheet("/")
  tab.click("Lost ACK")
  tab.resize(1280, 800)
  expect tab.is_focused(play_button)
}

test "a menu that's dismissed leaves the focus on a control" {
  set_time_limit(2m)
  (holder, heir) = each(
    (Holder.menu_by_key, tag),
    (Holder.menu_by_tag, tag),
    (Holder.menu_by_line, "Replay"),
    (Holder.narrow_menu, "Narrow window"),
  )

  tab = open_with_focus(holder)
  tab.press("escape")
  expect tab.is_focused(heir)
}

test "a tag that outlasts the replay gets the focus back from its menu" {
  tab = open_at_end("/")
  tab.set_frame_rate(4)
  tab.press_in("Go-back-N: Packet 1 at tick 1", "enter")
  tab.press_in("Lose it", "enter")
  wait(1s)
  expect tab.is_focused("Go-back-N: Packet 1 at tick 1, lost")
}

test "the focus stays in a phone's sheet, and goes back to its button when the replay begins" {
  tab = open_sheet("/")
  tab.press_in("Let through: Packet 2", "enter")
  expect tab.is_focused(css("dialog .mishaps"))
  tab.press_in("Done", "enter")
  wait(1s)
  expect tab.is_visible("Pause") and tab.is_focused("Set up")
}

test "the focus stays in a phone's sheet when Clear disables itself" {
  tab = open_sheet("/")
  tab.tap("Clear")
  expect tab.is_disabled("Clear") and tab.is_visible("Done")
  expect tab.is_focused(css("dialog .mishaps"))
}

test "whatever Back takes away in a phone's sheet, the focus stays within it" {
  set_time_limit(2m)
  tab = open_sheet("/?message=")
  tab.click("Lost ACK")
  tab.focus(each("Clear", "Surprise me", "Let through: Reply to packet 1"))
  tab.back()
  expect tab.is_focused(css("dialog .mishaps"))
}

test "erasing what starts no replay leaves the focus on the list, even in a phone's sheet" {
  set_time_limit(2m)
  (extra, eraser) = each(
    ("mishaps=packet-2-2-lost", "Let through: Packet 2 (copy 2)"),
    ("narrow=99-1", "Erase the narrowing"),
  )

  tab = open_at_end("/?message=Packet%20storm&{extra}")
  is_phone = each(false, true)
  if is_phone {
    tab.resize(390, 800)
    tab.click("Set up")
  }

  tab.press_in(eraser, "enter")
  expect tab.is_focused(css(".mishaps"))
  if is_phone { tab.click("Done") }
  expect tab.is_visible("Tick 27 of 27")
}

test "a control that outlasts the replay keeps the focus" {
  set_time_limit(2m)
  tab = open_at_end("/")
  tab.set_frame_rate(4)
  (control, key) = each(
    ("Message", "x"),
    ("Window size", "right"),
    ("Lost ACK", "enter"),
    ("Surprise me", "enter"),
    (second_copy, "p"),
  )

  tab.press_in(control, key)
  wait(1s)
  expect tab.is_visible("Pause") and tab.is_focused(control)
}

test "a replay doesn't take the focus if nothing had it" {
  tab = open_tab("/")
  for key in ["end", "p"] { tab.press(key) }
  expect tab.is_visible("Pause") and not tab.is_focused(play_button)
}

test "a student who clicks away from a control isn't given another, even if it then goes" {
  tab = open_with_focus(:bars)
  tab.click(css(".go_back_n h2"))
  expect tab.count(css(":focus")) == 0
  tab.press("home")
  expect tab.value("Time") == "0" and tab.count(css(":focus")) == 0
}
