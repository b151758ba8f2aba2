// One method's ladder diagram.
import ../display/geometry { y_of }
import ../lab
import ../playback
import ../rules/settings { Method }
import ./crossing { Crossing }
import ./margins { ReceiverMargin, SenderMargin }

pub view Ladder(method: Method) {
  live run = lab.comparison.run(method)
  live rungs = geometry.lay_out(@run.flights)

  <section
    class="ladder {method.name}"
    aria-label="{method.title} ladder"
    style.min-height="{geometry.ladder_height(@rungs, playback.last_tick)}px"
    style.--window={lab.scenario.window}
  >
    <div class="ruler" aria-hidden="true">
      for tick in 0..=playback.last_tick by 2 {
        <span style.top="{y_of(F64(tick))}px">{tick}</span>
      }
    </div>
    <SenderMargin method={method}/>
    <div class="gap">
      <div class="rail-names" aria-hidden="true"><span>"sender"</span><span>"receiver"</span></div>
      for rung in @rungs if rung.flight.departs <= playback.furthest_tick key rung.flight.trip {
        <Crossing method={method} rung={rung}/>
      }
    </div>
    <ReceiverMargin method={method}/>
  </section>
}
