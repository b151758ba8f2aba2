// One packet or ACK on a ladder. Its tag is the button, and the pointer can also click its line.
import icons { Icon }
import widgets/floating { Anchor }
import ../display/geometry { Point, Rung, point_on }
import ../display/words
import ../lab
import ../playback
import ../rules/link { Flight }
import ../rules/numbering
import ../rules/settings { Method }
import ./mishap_menu { MishapMenu }
import ./mix_up_mark { MixUpMark }

pub view Crossing(method: Method, rung: Rung) {
  var menu_at: Anchor? = none

  live flight = rung.flight
  live crossed = geometry.progress(@flight, playback.time_in(method, playback.time))
  live is_rewound = playback.tick < @flight.departs

  // The tag is in its place from the start, so the faint trace reaches at least that far.
  live seen =
    max(geometry.progress(@flight, playback.time_in(method, playback.furthest)), rung.tag_share)

  fn open_menu(anchor: Anchor) {
    playback.pause()
    @menu_at = anchor
  }

  <div
    class="crossing {@flight.trip.leg.name}"
    class.resend={@flight.is_resend()}
    class.lost={@flight.is_lost()}
    class.delayed={@flight.mishap is some(:delayed(_))}
    class.rewound={@is_rewound}
    class.picked={@menu_at is not none}
  >
    <div
      role="presentation"
      aria-hidden="true"
      on.click={open_menu(:point(event.client_x, event.client_y))}
    >
      <Lines
        start={point_on(@flight, 0.0)}
        head={point_on(@flight, @crossed)}
        end={point_on(@flight, @seen)}
      />
      if not @is_rewound {
        <Head method={method} flight={@flight} place={point_on(@flight, @crossed)}/>
      }
    </div>
    <Tag method={method} flight={@flight} place={rung.tag_point()} on.pick={open_menu(value)}/>
  </div>
  if @menu_at is some(anchor) {
    <MishapMenu flight={@flight} anchor={anchor} on.close={@menu_at = none}/>
  }
}

view Lines(start: Point, head: Point, end: Point) {
  <svg class="lines">
    <line class="trace" x1="{start.x}%" y1={start.y} x2="{end.x}%" y2={end.y}/>
    <line class="trail" x1="{start.x}%" y1={start.y} x2="{head.x}%" y2={head.y}/>
    <line class="target" x1="{start.x}%" y1={start.y} x2="{end.x}%" y2={end.y}/>
  </svg>
}

// This is the flight itself while it moves, and then the dot, cross or mix-up where it ended.
view Head(method: Method, flight: Flight, place: Point) {
  live is_mixed_up = lab.comparison.run(method).at(playback.tick).mix_up?.flight == flight
  live is_frozen = lab.comparison.run(method).freezes(flight)
  live is_moving = (playback.tick < flight.ends() or @is_frozen) and not @is_mixed_up

  <span
    class="head"
    class.moving={@is_moving}
    class.mixed-up={@is_mixed_up}
    style.left="{place.x}%"
    style.top="{place.y}px"
  >
    if @is_moving and flight.cargo is :letter(letter) { {words.visible(letter)} }
    if not @is_moving and flight.is_lost() { <Icon name={icons.x}/> }
    if @is_mixed_up {
      <MixUpMark/>
      <b class="caption">"mix-up"</b>
    }
  </span>
}

view Tag(method: Method, flight: Flight, place: Point, on.pick: Anchor) {
  live trip = flight.trip
  live carried = numbering.carried(flight.number(), lab.scenario.bits)
  live id: HtmlName = "flight-{method.name}-{@trip.leg.name}-{@trip.number}-{@trip.attempt}"

  <button
    id={@id}
    class="plain tag"
    aria-haspopup="menu"
    aria-label="{method.title}: {words.flight_description(flight, lab.scenario.bits)}"
    style.--across="{place.x}%"
    style.top="{place.y}px"
    on.click={on.pick(:element("#{@id}"))}
  >
    match flight.cargo {
      :letter(letter) => { "{@carried} " <b>{words.visible(letter)}</b> }
      :ack(_) => "ACK {@carried}"
    }
  </button>
}
