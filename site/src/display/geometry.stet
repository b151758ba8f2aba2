// Where things go on the ladder. Time runs down the page, from the sender's rail on the left to
// the receiver's on the right.
import ../rules/link { Flight }

const tick_height = 22.0
const top_margin = 22.0

// This lets two tags share a border.
const tag_height = 17.0

// These are the shares of its crossing at which a flight's tag may sit, best first.
const tag_places = [0.1, 0.3, 0.5, 0.7]

// If those are all taken, it goes at whichever of these is least crowded.
const spare_places = List.filled_by(17, n => 0.1 + 0.05 * F64(n))

// Tags may overlap this much, which leaves the middle of each free to be clicked.
const least_clearance = 0.6

// `x` is a percentage of the gap between the rails, and `y` is in pixels.
pub data Point { x: F64, y: F64 }

pub fn y_of(time: F64) -> F64 { top_margin + time * tick_height }

// The share of the gap that a flight gets across.
pub fn reach(flight: Flight) -> F64 {
  if flight.is_lost() { 0.5 } else { 1.0 }
}

// The share of the gap that it has crossed by this time.
pub fn progress(flight: Flight, time: F64) -> F64 {
  elapsed = (time - F64(flight.departs)) / F64(flight.ends() - flight.departs)
  elapsed.clamp(0.0, 1.0) * reach(flight)
}

pub fn point_on(flight: Flight, share: F64) -> Point {
  time = F64(flight.departs) + share / reach(flight) * F64(flight.ends() - flight.departs)
  across = match flight.trip.leg {
    :packet => share
    :ack => 1.0 - share
  }

  Point { x: across * 100.0, y: y_of(time) }
}

// A flight, and how far along it its tag sits. In a crowd, that's some pixels below the line.
pub data Rung { flight: Flight, tag_share: F64, tag_drop: F64 = 0.0 }

pub fn Rung.tag_point(self) -> Point {
  point = point_on(@flight, @tag_share)
  Point { ..point, y: point.y + @tag_drop }
}

// A frozen flight's tag can lie well below the last tick.
pub fn ladder_height(rungs: [Rung], last_tick: Int) -> F64 {
  var height = y_of(F64(last_tick + 2))
  for rung in rungs { height = max(height, rung.tag_point().y + tag_height) }
  height
}

// How far apart two tags are, in tags, on a phone. There, one takes 30% of the gap, and
// crossing.css keeps its middle between 20% and 82%.
fn distance(a: Point, b: Point) -> F64 {
  across = (a.x.clamp(20.0, 82.0) - b.x.clamp(20.0, 82.0)).abs() / 30.0
  max(across, (a.y - b.y).abs() / tag_height)
}

// It's 1 if its tag would be clear of these, and 0 if it would be right on top of one.
fn Rung.clearance(self, tags: [Point]) -> F64 {
  point = @tag_point()
  var least = 1.0
  for tag in tags { least = min(least, distance(point, tag)) }
  least
}

fn place_tag(flight: Flight, taken: [Point]) -> Rung {
  // A delayed flight falls steeply, so a tag by its rail would take the next flight's place.
  places = if flight.mishap is some(:delayed(_)) { tag_places[1..] } else { tag_places[..] }
  for tag_share in places {
    rung = Rung { flight, tag_share }
    if tag_share < reach(flight) and rung.clearance(taken) >= 1.0 { return rung }
  }

  // This ends, since there's always room below the last tag.
  var tag_drop = 0.0
  loop {
    spares = spare_places
      .filter(share => share <= reach(flight))
      .map(tag_share => Rung { flight, tag_share, tag_drop })
    best = spares.max_by(rung => rung.clearance(taken)) else panic("every flight gets halfway")
    if best.clearance(taken) >= least_clearance { return best }
    tag_drop += tag_height / 4.0
  }
}

// Gives each tag the best place that the earlier ones have left.
pub fn lay_out(flights: [Flight]) -> List<Rung> {
  var rungs = List<Rung>()
  var taken = List<Point>()
  for flight in flights {
    taken.retain(point => point.y > y_of(F64(flight.departs - 1)))
    rung = place_tag(flight, taken)
    taken.push(rung.tag_point())
    rungs.push(rung)
  }

  rungs
}
