// The mishaps that the student has arranged, and any narrowing.
import icons { Drawing, Icon }
import ../changes
import ../display/words
import ../focus
import ../lab
import ../rules/link { Trip }
import ../rules/settings { Method }

pub view MishapList() {
  live mishaps = lab.scenario.mishaps
    .map((trip, mishap) => (trip, mishap))
    .sorted_by(((trip, _)) => (trip.number, trip.attempt, Int(trip.leg)))

  // The tabindex lets the list take the focus, as an heir or from a row that's erased.
  <section id={focus.mishap_list_id} class="mishaps" tabindex="-1">
    <header>
      <h2>"Mishaps"</h2>
      <button
        class="ghost small"
        disabled={lab.scenario.message.is_empty()}
        on.click={changes.add_random_mishap()}
      >
        <Icon name={icons.dices}/>"Surprise me"
      </button>
      <button
        class="ghost small"
        disabled={@mishaps.is_empty() and lab.scenario.narrowing is none}
        on.click={changes.clear_mishaps_and_narrowing()}
      >
        "Clear"
      </button>
    </header>
    <p class="hint">
      <Icon name={icons.mouse_pointer_click}/>
      "Click any packet or ACK on a ladder to lose or delay it."
    </p>
    <ul>
      for (trip, mishap) in @mishaps key trip {
        name = words.trip_name(trip, words.place_only)
        <Row
          class.lost={mishap == :lost}
          icon={if mishap == :lost { icons.x } else { icons.snail }}
          eraser_name="Let through: {name}"
          eraser_tip="Let it through"
          on.erase={changes.set_mishap(trip, none)}
        >
          <span>"{name} is {words.mishap_name(mishap)}"</span>
          if unused_note(trip) is some(note) { <small>{note}</small> }
        </Row>
      }
      if lab.scenario.narrowing is some(narrowing) {
        <Row
          icon={icons.fold_horizontal}
          eraser_name="Erase the narrowing"
          eraser_tip="Erase it"
          on.erase={changes.erase_narrowing()}
        >
          <span>"Window narrows to {narrowing.size} at tick {narrowing.tick}"</span>
        </Row>
      }
    </ul>
  </section>
}

view Row(icon: Drawing, eraser_name: Str, eraser_tip: Str, on.erase, children: view(), ...li) {
  <li ...>
    <Icon name={icon}/>
    <div>children()</div>
    <button
      class="ghost icon small"
      aria-label={eraser_name}
      data-tip={eraser_tip}
      on.click={on.erase()}
    >
      <Icon name={icons.eraser}/>
    </button>
  </li>
}

// A mishap can lie in wait for a copy that a method never sends.
fn unused_note(trip: Trip) -> Text? {
  match Method.all.filter(method => lab.comparison.run(method).flight(trip) is none) {
    [] => none
    [method] => "{method.title} never sends this."
    else => "Neither method sends this."
  }
}
