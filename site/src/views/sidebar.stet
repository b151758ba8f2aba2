// The page's title, and everything that sets up a scenario.
import browser
import icons { Icon }
import router
import widgets/dialog
import widgets/toasts
import ../lab
import ../playback
import ../rules/scenario { Scenario }
import ./help { Help }
import ./lesson_picker { LessonPicker }
import ./mishap_list { MishapList }
import ./setup { Setup }

pub view Sidebar() {
  <aside class="sidebar">
    <Title>"Break the link, and watch two sliding window methods recover."</Title>
    <Controls/>
  </aside>
}

// This takes the sidebar's place on a small screen, and keeps the controls in a sheet.
pub view TopBar() {
  // While the sheet is open, this is the scenario that it was opened on.
  var before: Scenario? = none

  // The sheet hides the ladders, so a new scenario starts again when they can be seen.
  fn close_sheet() {
    if @before != lab.scenario { playback.replay_from(0) }
    @before = none
  }

  <header class="top-bar">
    <Title>"Tap any packet to lose or delay it."</Title>
    <button
      on.click={
        playback.pause()
        @before = lab.scenario
      }
    >
      <Icon name={icons.sliders_horizontal}/>"Set up"
    </button>
  </header>
  if @before is not none {
    <dialog.Sheet side={:bottom} aria-label="Scenario" on.close={close_sheet()}>
      <Controls/>
      <button class="primary done" autofocus on.click={close_sheet()}>"Done"</button>
    </dialog.Sheet>
  }
}

view Title(children: view()) {
  <hgroup>
    <h1>"Packets " <del>"Lost"</del> " and " <ins>"Resent"</ins></h1>
    <p>children()</p>
  </hgroup>
}

view Controls() {
  var shows_help = false

  <div class="controls">
    <Setup/>
    <LessonPicker/>
    <MishapList/>
    <div class="extras">
      <button
        class="small"
        on.click={
          playback.pause()
          @shows_help = true
        }
      >
        <Icon name={icons.book_open}/>"How it works"
      </button>
      <button class="small" on.click={copy_link()}><Icon name={icons.link}/>"Copy link"</button>
    </div>
  </div>
  if @shows_help { <Help on.close={@shows_help = false}/> }
}

action copy_link() {
  skip if running

  if await Clipboard.write("{window.origin}{router.url}") {
    toasts.show("Copied a link to this scenario.", kind: :success)
  } else {
    toasts.show("The browser wouldn't copy it. The link is in the address bar.", kind: :warning)
  }
}
