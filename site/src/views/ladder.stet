// One method's ladder diagram.
import ../display/geometry { Rung, point_on, y_of }
import ../display/words
import ../lab
import ../rules/settings { Method }

pub view Ladder(method: Method) {
  live run = lab.comparison.run(method)
  live rungs = geometry.lay_out(@run.flights)
  live last_tick = lab.comparison.last_tick()

  <section
    class="ladder {method.name}"
    aria-label="{method.title} ladder"
    style.height="{y_of(F64(@last_tick + 2))}px"
  >
    <div class="ruler" aria-hidden="true">
      for tick in 0..=@last_tick by 2 { <span style.top="{y_of(F64(tick))}px">{tick}</span> }
    </div>
    <div class="gap">
      for rung in @rungs key rung.flight.trip { <Crossing method={method} rung={rung}/> }
    </div>
  </section>
}

view Crossing(method: Method, rung: Rung) {
  live flight = rung.flight
  live crossed = geometry.reach(@flight)
  live start = point_on(@flight, 0.0)
  live head = point_on(@flight, @crossed)
  live label = rung.label_point(@crossed)

  <div
    class="crossing {@flight.trip.leg.name}"
    class.resend={@flight.is_resend()}
    class.lost={@flight.is_lost()}
    class.delayed={@flight.mishap is some(:delayed(_))}
  >
    <svg aria-hidden="true">
      <line class="trail" x1="{@start.x}%" y1={@start.y} x2="{@head.x}%" y2={@head.y}/>
    </svg>
    <button
      class="plain tag"
      aria-label="{method.title}: {words.flight_description(@flight)}"
      style.left="{@label.x}%"
      style.top="{@label.y}px"
    >
      match @flight.cargo {
        :letter(letter) => { "{@flight.trip.number} " <b>{words.visible(letter)}</b> }
        :ack(number) => "ACK {number}"
      }
    </button>
  </div>
}
