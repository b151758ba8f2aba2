// The key to the drawing, and the exact rules that the two methods follow here.
import widgets/dialog
import widgets/shortcuts
import ../display/buffer { CellState }
import ../keys
import ../rules/link { crossing_ticks }
import ./mix_up_mark { MixUpMark }

pub view Help(on.close) {
  <dialog.Dialog class="help" aria-label="How it works" on.close={on.close()}>
    <header>
      <h2>"How it works"</h2>
      <button on.click={on.close()}>"Close"</button>
    </header>
    <div class="topics">
      <Methods/>
      <Drawing/>
      <section>
        <h3>"The link"</h3>
        <p>
          "The sender can send one packet a tick, and a crossing takes {crossing_ticks} ticks. "
          "An ACK that comes just as a timer runs out is in time."
        </p>
        <p>
          "A mishap strikes the same copy of the same packet under both methods. "
          "If you pick an ACK, it strikes the reply to that same copy, whatever number it carries. "
          "Your browser's Back button undoes a change."
        </p>
        <shortcuts.Sheet commands={keys.commands}/>
      </section>
      <Numbers/>
      <Narrowing/>
      <Counting/>
    </div>
  </dialog.Dialog>
}

view Methods() {
  <section>
    <h3>"Go-back-N"</h3>
    <p>
      "The receiver takes only the next packet in order. “ACK 5” means that it has everything up to "
      "packet 5. The sender has one timer, which starts again whenever the window slides. "
      "When it runs out, every unacknowledged packet is resent."
    </p>
  </section>
  <section>
    <h3>"Selective repeat"</h3>
    <p>
      "The receiver holds early packets until the gap before them is filled. “ACK 5” means only "
      "that it has packet 5. Each packet has its own timer. "
      "When one runs out, just that packet is resent."
    </p>
  </section>
}

view Drawing() {
  <section>
    <h3>"Reading a ladder"</h3>
    <p>
      "Time runs downward. Packets cross from left to right, and acknowledgments (ACKs) come back. "
      "A cross is a loss, and a dashed line is a delay. "
      "A thick bar on the sender's rail, ending in an alarm, is a timer that ran out."
    </p>
    <p>
      "Beside each rail is that end's window, whenever it changes. Above are the whole buffers as "
      "they are now, with a frame round each window and a shrinking bar for each running timer."
    </p>
    <ul class="key">
      for state in CellState.all {
        <li><span class="cell {state.name}" aria-hidden="true">"3"</span>{state.meaning}</li>
      }
    </ul>
  </section>
}

view Numbers() {
  <section>
    <h3>"Sequence numbers"</h3>
    <p>
      "With k bits, packet n and ACK n carry n modulo 2" <sup>"k"</sup>
      ", and each end goes by that number alone. Tags and buffers show it, while sentences count "
      "packets from the message's start."
    </p>
    <p class="marked">
      <span><MixUpMark/></span>
      "This marks a mix-up: an end took a packet or an ACK for another with the same number. "
      "That method's run stops there."
    </p>
  </section>
  <section>
    <h3>"Safe windows"</h3>
    <p>
      "If every ACK is lost, the receiver's window moves just past the sender's, and the two mustn't "
      "share a number. Go-back-N's receiver waits for one packet, so its largest safe window is 2"
      <sup>"k"</sup> " − 1. Selective repeat's waits for a whole window, so it gets half of the "
      "numbers, 2" <sup>"k−1"</sup> "."
    </p>
    <p>
      "Even then, a delayed packet or ACK can arrive when its number has come round again. "
      "That's why real networks also limit how long a packet can live."
    </p>
  </section>
}

view Narrowing() {
  <section>
    <h3>"Slowing down"</h3>
    <p>
      "Real senders slow down when the network gets busy. “Narrow window” gives both senders a "
      "smaller window from the tick that the clock shows. A second narrowing replaces the first. "
      "The receivers' windows and the timers stay as they are."
    </p>
    <p>
      "A packet that's out can't be called back. So if any lie beyond the new size, the window "
      "closes as their ACKs come, and nothing new is sent until there's room."
    </p>
  </section>
}

view Counting() {
  <section>
    <h3>"Reading the report"</h3>
    <p>
      "“Resends when an earlier copy wasn't lost” counts each resend of a packet that the link had "
      "already let through once. A copy that's discarded or late counts as not lost."
    </p>
  </section>
}
