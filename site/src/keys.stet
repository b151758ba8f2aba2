// What can be done to the clock, by a keyboard's shortcut or by a button.
import widgets/shortcuts { Command, Keys }
import ./playback

pub table Action | label: Str            | shortcut: Keys {
  play           | "Play or pause"       | "p"
  back           | "Step back"           | "left"
  forward        | "Step forward"        | "right"
  rewind         | "Rewind to the start" | "home"
  finish         | "Skip to the end"     | "end"
}

pub const commands: List<Command<Action>> =
  Action.all.map(id => Command { id, label: id.label, keys: id.shortcut })

var listener = shortcuts.Listener()

pub fn perform(chosen: Action) {
  match chosen {
    :play => playback.play_or_pause()
    :back => playback.step_back()
    :forward => playback.step_forward()
    :rewind => playback.seek(0)
    :finish => playback.seek(playback.last_tick)
  }
}

pub fn press(event: KeyEvent) {
  if @listener.press(event, commands) is some(chosen) { perform(chosen) }
}
