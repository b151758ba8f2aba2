// The mishaps that the student has arranged, and any narrowing.
import icons { Icon }
import ../changes
import ../display/words
import ../focus
import ../lab
import ../rules/link { Trip }
import ../rules/settings { Method }

pub view MishapList() {
  live mishaps = lab.scenario.mishaps
    .map((trip, mishap) => (trip, mishap))
    .sorted_by(((trip, _)) => (trip.number, trip.attempt, Int(trip.leg)))

  // The tabindex lets the list take the focus, as an heir or from a row that's erased.
  <section id={focus.mishap_list_id} class="mishaps" tabindex="-1">
    <header>
      <h2>"Mishaps"</h2>
      <button
        class="ghost small"
        disabled={lab.scenario.message.is_empty()}
        on.click={changes.add_random_mishap()}
      >
        <Icon name={icons.dices}/>"Surprise me"
      </button>
      <button
        class="ghost small"
        disabled={@mishaps.is_empty() and lab.scenario.narrowing is none}
        on.click={changes.clear_mishaps()}
      >
        "Clear"
      </button>
    </header>
    <p class="hint">
      <Icon name={icons.mouse_pointer_click}/>
      "Click any packet or ACK on a ladder to lose or delay it."
    </p>
    <ul>
      for (trip, mishap) in @mishaps key trip {
        <li class.lost={mishap == :lost}>
          <Icon name={if mishap == :lost { icons.x } else { icons.snail }}/>
          <div>
            <span>"{words.trip_name(trip, words.place_only)} is {words.mishap_name(mishap)}"</span>
            if unused_note(trip) is some(note) { <small>{note}</small> }
          </div>
          <button
            class="ghost icon small"
            aria-label="Let through: {words.trip_name(trip, words.place_only)}"
            data-tip="Let it through"
            on.click={changes.set_mishap(trip, none)}
          >
            <Icon name={icons.eraser}/>
          </button>
        </li>
      }
      if lab.scenario.narrowing is some(narrowing) {
        <li>
          <Icon name={icons.fold_horizontal}/>
          <div><span>"Window narrows to {narrowing.size} at tick {narrowing.tick}"</span></div>
          <button
            class="ghost icon small"
            aria-label="Erase the narrowing"
            data-tip="Erase it"
            on.click={changes.erase_narrowing()}
          >
            <Icon name={icons.eraser}/>
          </button>
        </li>
      }
    </ul>
  </section>
}

// A mishap can lie in wait for a copy that a method never sends.
fn unused_note(trip: Trip) -> Text? {
  match Method.all.filter(method => lab.comparison.run(method).flight(trip) is none) {
    [] => none
    [method] => "{method.title} never sends this."
    else => "Neither method sends this."
  }
}
