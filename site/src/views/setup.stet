// The fields for the message, the window, the timeout and the sequence numbers.
import ../changes
import ../display/words
import ../focus
import ../lab
import ../rules/link { round_trip_ticks }
import ../rules/numbering
import ../rules/scenario { longest_typed, most_letters }
import ../rules/settings {
  Bits, Method, largest_window, longest_timeout, most_bits, shortest_timeout,
}

pub view Setup() {
  // The sliders need the arrow keys, which would otherwise step the clock.
  <section class="setup" aria-label="Setup" on.keydown={event.stop_propagation()}>
    <div>
      <label for={focus.message_field_id}>"Message"</label>
      if lab.scenario.is_cut_short() {
        <small class="warning" role="alert">"Only {most_letters} letters will be sent"</small>
      } else {
        <small>
          "{lab.scenario.letters().size.with_noun("packet", "packets")}, a letter in each"
        </small>
      }
      <input
        id={focus.message_field_id}
        autocomplete="off"
        maxlength={longest_typed}
        value={lab.scenario.message}
        on.input={changes.set_message(value)}
      />
    </div>
    <div>
      <label for="window">"Window size"</label>
      <small><b>{lab.scenario.window}</b>" unacknowledged at most"</small>
      <input
        id="window"
        type="range"
        min="1"
        max={largest_window}
        value={lab.scenario.window}
        on.input={changes.set_window(value)}
      />
    </div>
    <div>
      <label for="timeout">"Timeout"</label>
      <small class.warning={lab.scenario.timeout < round_trip_ticks}>
        <b>{words.ticks(lab.scenario.timeout)}</b>" (a round trip is {round_trip_ticks})"
      </small>
      <input
        id="timeout"
        type="range"
        min={shortest_timeout}
        max={longest_timeout}
        value={lab.scenario.timeout}
        on.input={changes.set_timeout(value)}
      />
    </div>
    <div>
      <label for="bits">"Sequence numbers"</label>
      <select
        id="bits"
        aria-describedby="safe-windows"
        value={lab.scenario.bits}
        on.change={changes.set_bits(value)}
      >
        <option value="">"Unlimited"</option>
        for bits in 1..=most_bits {
          <option value={bits}>{bits.with_noun("bit", "bits")}</option>
        }
      </select>
      <div id="safe-windows">
        if lab.scenario.bits is some(bits) {
          <SafeWindows bits={bits}/>
        } else {
          <small>"Any window is safe."</small>
        }
      </div>
    </div>
  </section>
}

view SafeWindows(bits: Bits) {
  live sizes =
    Method.all.map(method => "{method.in_sentence} {numbering.largest_safe_window(method, bits)}")
  live endangered = Method.all
    .filter(method => not numbering.is_safe(lab.scenario.settings(method)))
    .map(method => method.in_sentence)

  <small>"Safe windows: {@sizes.join(", ")}"</small>
  if not @endangered.is_empty() {
    <small class="warning" role="alert">"Unsafe window for {@endangered.join(" and ")}"</small>
  }
}
