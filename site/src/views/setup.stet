// The fields for the message, the window and the timeout.
import ../changes
import ../display/words
import ../lab
import ../rules/link { round_trip_ticks }
import ../rules/scenario { longest_typed, most_letters }
import ../rules/settings { largest_window, longest_timeout, shortest_timeout }

pub view Setup() {
  // The sliders need the arrow keys, which would otherwise step the clock.
  <section class="setup" aria-label="Setup" on.keydown={event.stop_propagation()}>
    <div>
      <label for="message">"Message"</label>
      if lab.scenario.is_cut_short() {
        <small class="warning" role="alert">"Only {most_letters} letters will be sent"</small>
      } else {
        <small>
          "{lab.scenario.letters().size.with_noun("packet", "packets")}, a letter in each"
        </small>
      }
      <input
        id="message"
        autocomplete="off"
        maxlength={longest_typed}
        value={lab.scenario.message}
        on.input={changes.set_message(value)}
      />
    </div>
    <div>
      <label for="window">"Window size"</label>
      <small><b>{lab.scenario.window}</b>" unacknowledged at most"</small>
      <input
        id="window"
        type="range"
        min="1"
        max={largest_window}
        value={lab.scenario.window}
        on.input={changes.set_window(value)}
      />
    </div>
    <div>
      <label for="timeout">"Timeout"</label>
      <small class.warning={lab.scenario.timeout < round_trip_ticks}>
        <b>{words.ticks(lab.scenario.timeout)}</b>" (a round trip is {round_trip_ticks})"
      </small>
      <input
        id="timeout"
        type="range"
        min={shortest_timeout}
        max={longest_timeout}
        value={lab.scenario.timeout}
        on.input={changes.set_timeout(value)}
      />
    </div>
  </section>
}
