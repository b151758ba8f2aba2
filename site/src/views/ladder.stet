// One method's ladder diagram.
import icons { Icon }
import widgets/floating { Anchor }
import ../display/geometry { Rung, point_on, y_of }
import ../display/words
import ../lab
import ../playback
import ../rules/settings { Method }
import ./margins { ReceiverMargin, SenderMargin }
import ./mishap_menu { MishapMenu }

pub view Ladder(method: Method) {
  live run = lab.comparison.run(method)
  live rungs = geometry.lay_out(@run.flights)

  <section
    class="ladder {method.name}"
    aria-label="{method.title} ladder"
    style.height="{y_of(F64(playback.last_tick + 2))}px"
    style.--window={lab.scenario.window}
  >
    <div class="ruler" aria-hidden="true">
      for tick in 0..=playback.last_tick by 2 {
        <span style.top="{y_of(F64(tick))}px">{tick}</span>
      }
    </div>
    <SenderMargin method={method}/>
    <div class="gap">
      <div class="rail-names" aria-hidden="true"><span>"sender"</span><span>"receiver"</span></div>
      for rung in @rungs if rung.flight.departs <= playback.furthest_tick key rung.flight.trip {
        <Crossing method={method} rung={rung}/>
      }
    </div>
    <ReceiverMargin method={method}/>
  </section>
}

view Crossing(method: Method, rung: Rung) {
  var menu_at: Anchor? = none

  live flight = rung.flight
  live id: HtmlName =
    "flight-{method.name}-{@flight.trip.leg.name}-{@flight.trip.number}-{@flight.trip.attempt}"
  live crossed = geometry.progress(@flight, playback.time)
  live seen = geometry.progress(@flight, playback.furthest)
  live start = point_on(@flight, 0.0)
  live head = point_on(@flight, @crossed)
  live trace_end = point_on(@flight, @seen)
  live label = rung.label_point(@seen)
  live is_rewound = playback.tick < @flight.departs
  live has_ended = playback.tick >= @flight.ends()

  fn open_menu(anchor: Anchor) {
    playback.pause()
    @menu_at = anchor
  }

  <div
    class="crossing {@flight.trip.leg.name}"
    class.resend={@flight.is_resend()}
    class.lost={@flight.is_lost()}
    class.delayed={@flight.mishap is some(:delayed(_))}
    class.rewound={@is_rewound}
    class.picked={@menu_at is not none}
  >
    <svg aria-hidden="true">
      <line class="trace" x1="{@start.x}%" y1={@start.y} x2="{@trace_end.x}%" y2={@trace_end.y}/>
      <line class="trail" x1="{@start.x}%" y1={@start.y} x2="{@head.x}%" y2={@head.y}/>
      <line
        class="target"
        x1="{@start.x}%"
        y1={@start.y}
        x2="{@trace_end.x}%"
        y2={@trace_end.y}
        on.click={open_menu(:point(event.client_x, event.client_y))}
      />
    </svg>
    if not @is_rewound {
      <span
        class="head"
        class.moving={not @has_ended}
        aria-hidden="true"
        style.left="{@head.x}%"
        style.top="{@head.y}px"
        on.click={open_menu(:point(event.client_x, event.client_y))}
      >
        if @has_ended and @flight.is_lost() { <Icon name={icons.x}/> }
        if not @has_ended and @flight.cargo is :letter(letter) { {words.visible(letter)} }
      </span>
    }
    <button
      id={@id}
      class="plain tag"
      aria-haspopup="menu"
      aria-label="{method.title}: {words.flight_description(@flight)}"
      style.left="{@label.x}%"
      style.top="{@label.y}px"
      on.click={open_menu(:element("#{@id}"))}
    >
      match @flight.cargo {
        :letter(letter) => { "{@flight.trip.number} " <b>{words.visible(letter)}</b> }
        :ack(number) => "ACK {number}"
      }
    </button>
  </div>
  if @menu_at is some(anchor) {
    <MishapMenu flight={@flight} anchor={anchor} on.close={@menu_at = none}/>
  }
}
