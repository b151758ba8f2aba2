// What the student can do to a packet or an ACK that they've clicked.
import icons { Icon }
import widgets/floating { Anchor }
import widgets/menus
import ../changes
import ../display/words
import ../lab
import ../rules/link { Delay, Flight, Mishap }
import ./menu_subject { MenuSubject }

const delays: List<Delay> = [2, 4, 8]

pub view MishapMenu(flight: Flight, anchor: Anchor, on.close) {
  live bits = lab.scenario.bits
  live name = words.flight_name(flight, @bits)

  <menus.ContextMenu anchor={anchor} popup_label={@name} on.close={on.close()}>
    <MenuSubject>
      <b>{@name}</b>
      if flight.trip.leg == :ack { <small>{words.trip_name(flight.trip, @bits)}</small> }
    </MenuSubject>
    <Choice flight={flight} mishap={:lost}><Icon name={icons.x}/>"Lose it"</Choice>
    for delay in delays {
      <Choice flight={flight} mishap={:delayed(delay)}>
        <Icon name={icons.snail}/>"Delay it by {words.ticks(delay)}"
      </Choice>
    }
    <Choice flight={flight} mishap={none}><Icon name={icons.move_right}/>"Let it through"</Choice>
  </menus.ContextMenu>
}

view Choice(flight: Flight, mishap: Mishap?, children: view()) {
  <menus.RadioItem
    checked={flight.mishap == mishap}
    on.click={changes.set_mishap(flight.trip, mishap)}
  >
    children()
  </menus.RadioItem>
}
