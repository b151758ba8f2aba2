// The page's title, and everything that sets up a scenario.
import browser
import icons { Icon }
import router
import widgets/toasts
import ../playback
import ./help { Help }
import ./lesson_picker { LessonPicker }
import ./mishap_list { MishapList }
import ./setup { Setup }

pub view Sidebar() {
  var shows_help = false

  <aside class="sidebar">
    <hgroup>
      <h1>"Packets " <del>"Lost"</del> " and " <ins>"Resent"</ins></h1>
      <p>"Break the link, and watch two sliding window methods recover."</p>
    </hgroup>
    <Setup/>
    <LessonPicker/>
    <MishapList/>
    <footer>
      <button
        class="small"
        on.click={
          playback.pause()
          @shows_help = true
        }
      >
        <Icon name={icons.book_open}/>"How it works"
      </button>
      <button class="small" on.click={copy_link()}><Icon name={icons.link}/>"Copy link"</button>
    </footer>
  </aside>
  if @shows_help { <Help on.close={@shows_help = false}/> }
}

action copy_link() {
  skip if running

  if await Clipboard.write("{window.origin}{router.url}") {
    toasts.show("Copied a link to this scenario.", kind: :success)
  } else {
    toasts.show("The browser wouldn't copy it. The link is in the address bar.", kind: :warning)
  }
}
