// The clock that both ladders share.
import ./focus
import ./lab
import ./rules/settings { Method }

pub table Speed | label: Str | ticks_a_second: F64 {
  slow          | "Slow"     | 0.75
  normal        | "Normal"   | 2.0
  fast          | "Fast"     | 6.0
}

// This is in ticks, with a fraction so that packets can glide.
pub var time = F64(opening_tick())

// The ladder has grown this far. What lies between `time` and here has been rewound.
pub var furthest = F64(opening_tick())
pub var is_playing = false
pub var speed = Speed.normal

pub live last_tick = lab.comparison.last_tick()
pub live tick = @time.floor().to_int_clamped(0, @last_tick)
pub live furthest_tick = @furthest.floor().to_int_clamped(0, @last_tick)
pub live is_at_end = @tick == @last_tick

// A run that has stopped stays frozen while the other plays on.
pub fn time_in(method: Method, moment: F64) -> F64 {
  min(moment, F64(lab.comparison.run(method).last_tick()))
}

// A scenario opens once both methods have begun to resend, when there's most to compare.
fn opening_tick() -> Int {
  Method.all.filter_map(method => lab.comparison.run(method).timeout_ticks().first()).max() else 0
}

fn move_to(moment: F64) {
  @time = moment.clamp(0.0, F64(@last_tick))
  @furthest = max(@furthest, @time)
}

fn jump_to(target: Int) {
  move_to(F64(target))
  focus.follow_jump()
}

pub fn pause() { @is_playing = false }

pub fn set_speed(chosen: Speed) { @speed = chosen }

pub fn seek(target: Int) {
  pause()
  jump_to(target)
}

pub fn step_forward() {
  seek(lab.comparison.eventful_ticks().first_where(it => it > @tick) else @last_tick)
}

pub fn step_back() {
  seek(lab.comparison.eventful_ticks().last_where(it => it < @tick) else 0)
}

pub fn play_or_pause() {
  if @is_playing { return pause() }
  if @is_at_end { jump_to(0) }
  @is_playing = true
}

// The ladders have changed from this tick on, so they grow again from there.
pub fn replay_from(start: Int) {
  @furthest = 0.0
  jump_to(start)
  @is_playing = not @is_at_end
}

pub fn show_opening() {
  @furthest = 0.0
  seek(opening_tick())
}

task advance {
  run while @is_playing

  var last_frame = await Window.next_frame()
  while not @is_at_end {
    now = await Window.next_frame()

    // A hidden tab gets no frames, and shouldn't leap ahead when it's shown again.
    seconds = min(now - last_frame, 250.0) / 1000.0
    last_frame = now
    move_to(@time + seconds * @speed.ticks_a_second)
  }

  pause()
}
