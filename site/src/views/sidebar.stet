// The page's title, and everything that sets up a scenario.
import browser
import icons { Icon }
import router
import widgets/dialog
import widgets/toasts
import ../focus
import ../playback
import ./help { Help }
import ./lesson_picker { LessonPicker }
import ./mishap_list { MishapList }
import ./setup { Setup }

pub view Sidebar() {
  <aside class="sidebar">
    <Title>"Break the link, and watch two sliding window methods recover."</Title>
    <Controls/>
  </aside>
}

// This takes the sidebar's place on a small screen, and keeps the controls in a sheet.
pub view TopBar() {
  var shows_sheet = false
  var is_replay_held = false

  // The sheet hides the ladders, so a replay waits until they can be seen.
  task hold_replay {
    run while @shows_sheet and playback.is_playing

    @is_replay_held = true
    playback.pause()
  }

  fn close_sheet() {
    if @is_replay_held { playback.replay_from(0) }
    @is_replay_held = false
    @shows_sheet = false
  }

  <header class="top-bar">
    <Title>"Tap any packet to lose or delay it."</Title>
    <button
      id={focus.sheet_button_id}
      on.click={
        playback.pause()
        @shows_sheet = true
      }
    >
      <Icon name={icons.sliders_horizontal}/>"Set up"
    </button>
  </header>
  if @shows_sheet {
    <dialog.Sheet side={:bottom} aria-label="Scenario" on.close={close_sheet()}>
      <Controls/>
      <button class="primary done" autofocus on.click={close_sheet()}>"Done"</button>
    </dialog.Sheet>
  }
}

view Title(children: view()) {
  <hgroup>
    <h1>"Packets " <del>"Lost"</del> " and " <ins>"Resent"</ins></h1>
    <p>children()</p>
  </hgroup>
}

view Controls() {
  var shows_help = false

  <div class="controls">
    <Setup/>
    <LessonPicker/>
    <MishapList/>
    <div class="extras">
      <button
        class="small"
        on.click={
          playback.pause()
          @shows_help = true
        }
      >
        <Icon name={icons.book_open}/>"How it works"
      </button>
      <button class="small" on.click={copy_link()}><Icon name={icons.link}/>"Copy link"</button>
    </div>
  </div>
  if @shows_help { <Help on.close={@shows_help = false}/> }
}

action copy_link() {
  skip if running

  if await Clipboard.write("{window.origin}{router.url}") {
    toasts.show("Copied a link to this scenario.", kind: :success)
  } else {
    toasts.show("The browser wouldn't copy it. The link is in the address bar.", kind: :warning)
  }
}
