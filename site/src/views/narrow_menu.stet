// The control that narrows both senders' windows, at the tick that the clock shows.
import icons { Icon }
import widgets/floating { Placement }
import widgets/menus
import ../changes
import ../lab
import ../playback
import ./menu_subject { MenuSubject }

pub view NarrowMenu() {
  <div class="narrow">
    <menus.Menu
      popup_label="Narrow window"
      placement={Placement { side: :top, align: :end }}
      disabled={lab.scenario.window == 1}
    >
      view label() { <Icon name={icons.fold_horizontal}/>"Narrow window" }
      <Sizes/>
    </menus.Menu>
  </div>
}

view Sizes() {
  // The tick mustn't move on while the student chooses.
  task hold_clock { playback.pause() }

  <MenuSubject><b>"At tick {playback.tick}, narrow to"</b></MenuSubject>
  for size in 1..lab.scenario.window {
    <menus.MenuItem on.click={changes.narrow_window(size)}>
      {size.with_noun("packet", "packets")}
    </menus.MenuItem>
  }
}
