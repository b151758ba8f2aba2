// Whatever removes or disables the thing that has the focus, the keyboard is left somewhere to go
// on from.
import browser
import page

const usable_focus = ":focus:not(:disabled)"

// The first of these that's drawn gets the focus. A phone's sheet shuts out the rest of the page,
// and an empty message has no play button.
const heirs = ["dialog .mishaps", "#play", "#message", "#set-up"]

var last_focused: browser.Element? = none

// The focus is left alone if the student only moved it away.
fn hand_on_if_gone(element: browser.Element?) {
  left = element else return
  if left.is_connected and not left.matches(":disabled") { return }
  if heirs.first_where(heir => page.exists(heir)) is some(heir) { Window.focus_match(heir, 0) }
}

task catch_drops {
  document.on_focusin(_ => @last_focused = document.active_element)
  loop {
    await Window.wait_for_match(usable_focus)

    // A menu or a dialog gives the focus back by itself, if it can.
    await next_draw()
    if not page.exists(usable_focus) { hand_on_if_gone(@last_focused.take()) }
  }
}

// The list of mishaps, or a phone's panel, takes the focus from anything that's removed inside it.
// That isn't a drop, but when the clock jumps, the play button is the better place to go on from.
pub action follow_jump() {
  overlap if running

  focused = document.active_element
  await next_draw()
  if not page.exists(":enabled:focus") { hand_on_if_gone(focused) }
}
