// Whatever removes or disables the thing that has the focus, the keyboard is left somewhere to go
// on from.
import browser
import page

// The views give these ids to the heirs, which are the places where a lost focus can go.
pub const mishap_list_id: HtmlName = "mishaps"
pub const play_button_id: HtmlName = "play"
pub const message_field_id: HtmlName = "message"
pub const sheet_button_id: HtmlName = "set-up"

// The first of these that's drawn gets the focus. A phone's sheet shuts out the rest of the page,
// and an empty message has no play button.
const heirs: List<Text> = [
  "dialog #{mishap_list_id}",
  "#{play_button_id}",
  "#{message_field_id}",
  "#{sheet_button_id}",
]

// Only a button or a field is ever `:enabled`. So a list, a panel or a table that has the focus
// matches the first of these, but not the second.
const anything_focused = ":focus:not(:disabled)"
const control_focused = ":focus:enabled"

var last_focused: browser.Element? = none

// What has the focus, or else what has just lost it. The browser forgets an element that's removed.
fn holder() -> browser.Element? {
  active = try document.active_element
  if active.matches("body") { @last_focused } else { active }
}

// If the holder is still there, the student only moved the focus away, and it's left alone.
fn hand_on_if_gone(element: browser.Element?) {
  left = element else return
  if left.is_connected and not left.matches(":disabled") { return }
  if heirs.first_where(heir => page.exists(heir)) is some(heir) { Window.focus_match(heir, 0) }
}

// The focus has been dropped if nothing at all has it.
task catch_drops {
  document.on_focusin(_ => @last_focused = document.active_element)
  loop {
    await Window.wait_for_match(anything_focused)

    // A menu or a dialog gives the focus back by itself, if it can.
    await next_draw()
    if page.exists(anything_focused) { continue }
    hand_on_if_gone(holder())
    @last_focused = none
  }
}

// The list of mishaps, or a phone's panel, takes the focus from anything that's removed inside it.
// That isn't a drop, but when the clock jumps, the play button is the better place to go on from.
// So this asks for a control, and notes the holder before the list or the panel can become it.
pub action follow_jump() {
  overlap if running

  before = holder()
  await next_draw()
  if not page.exists(control_focused) { hand_on_if_gone(before) }
}
