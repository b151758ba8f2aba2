// The keyboard's shortcuts for the clock.
import widgets/shortcuts { Command }
import ./playback

pub type Action = play | back | forward | rewind | finish

pub const commands: List<Command<Action>> = [
  Command { id: :play, label: "Play or pause", keys: "p" },
  Command { id: :back, label: "Step back", keys: "left" },
  Command { id: :forward, label: "Step forward", keys: "right" },
  Command { id: :rewind, label: "Rewind to the start", keys: "home" },
  Command { id: :finish, label: "Skip to the end", keys: "end" },
]

var listener = shortcuts.Listener()

pub fn press(event: KeyEvent) {
  chosen = @listener.press(event, commands) else return
  match chosen {
    :play => playback.play_or_pause()
    :back => playback.step_back()
    :forward => playback.step_forward()
    :rewind => playback.seek(0)
    :finish => playback.seek(playback.last_tick)
  }
}
