// The controls that play, step and rewind the clock.
import icons { Drawing, Icon }
import ../display/words
import ../focus
import ../keys { Action }
import ../lab
import ../playback { Speed }
import ../rules/settings { Method }
import ./mix_up_mark { MixUpMark }
import ./narrow_menu { NarrowMenu }

pub view Transport() {
  <div class="transport" role="group" aria-label="Playback">
    <div class="buttons">
      <IconButton does={:rewind} icon={icons.skip_back}/>
      <IconButton does={:back} icon={icons.chevron_left}/>
      <PlayButton/>
      <IconButton does={:forward} icon={icons.chevron_right}/>
      <IconButton does={:finish} icon={icons.skip_forward}/>
    </div>
    <Timeline/>
    <span class="clock">"Tick {playback.tick} of {playback.last_tick}"</span>
    <NarrowMenu/>
    <select aria-label="Speed" value={playback.speed} on.change={playback.set_speed(value)}>
      for speed in Speed.all { <option value={speed.name}>{speed.label}</option> }
    </select>
  </div>
}

view IconButton(does: Action, icon: Drawing) {
  <button
    class="ghost icon"
    aria-label={does.label}
    data-tip={does.label}
    on.click={keys.perform(does)}
  >
    <Icon name={icon}/>
  </button>
}

view PlayButton() {
  <button id={focus.play_button_id} class="primary play" on.click={keys.perform(:play)}>
    if playback.is_playing {
      <Icon name={icons.pause}/>"Pause"
    } else if playback.is_at_end {
      <Icon name={icons.rotate_ccw}/>"Replay"
    } else {
      <Icon name={icons.play}/>"Play"
    }
  </button>
}

view Timeline() {
  <div class="timeline">
    for method in Method.all { <Landmarks method={method}/> }
    <input
      type="range"
      aria-label="Time"
      min="0"
      max={playback.last_tick}
      value={playback.tick}
      on.input={playback.seek(value)}
    />
  </div>
}

// One method's losses, timeouts and mix-up, which are the moments worth rewinding to.
view Landmarks(method: Method) {
  live run = lab.comparison.run(method)

  <div class="landmarks {method.name}" aria-hidden="true">
    for flight in @run.flights if flight.is_lost() and not @run.freezes(flight) key flight.trip {
      <i
        class="loss"
        style.left="{percent_of(flight.ends())}%"
        data-tip="{method.title}: {words.flight_name(flight, words.place_only)} is lost"
      ></i>
    }
    for tick in @run.timeout_ticks() {
      <i
        class="alarm"
        style.left="{percent_of(tick)}%"
        data-tip="{method.title}: timeout at tick {tick}"
      ></i>
    }
    if @run.stops() {
      <i
        class="stop"
        style.left="{percent_of(@run.last_tick())}%"
        data-tip="{method.title}: mix-up at tick {@run.last_tick()}"
      >
        <MixUpMark/>
      </i>
    }
  </div>
}

fn percent_of(tick: Int) -> F64 { 100.0 * F64(tick) / F64(playback.last_tick) }
