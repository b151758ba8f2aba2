// Where things go on the ladder. Time runs down the page, from the sender's rail on the left to
// the receiver's on the right.
import ../rules/link { Flight }

const tick_height = 22.0
const top_margin = 22.0

// This lets two labels share a border.
const label_height = 17.0

// These are the shares of its crossing at which a flight's label may sit, best first.
const label_places = [0.1, 0.3, 0.5, 0.7]

// If those are all taken, it goes at whichever of these is least crowded.
const spare_places = List.filled_by(17, n => 0.1 + 0.05 * F64(n))

// Labels may overlap this much, which leaves the middle of each free to be clicked.
const least_clearance = 0.6

// `x` is a percentage of the gap between the rails, and `y` is in pixels.
pub data Point { x: F64, y: F64 }

pub fn y_of(time: F64) -> F64 { top_margin + time * tick_height }

// The share of the gap that a flight gets across.
pub fn reach(flight: Flight) -> F64 {
  if flight.is_lost() { 0.5 } else { 1.0 }
}

// The share of the gap that it has crossed by this time.
pub fn progress(flight: Flight, time: F64) -> F64 {
  elapsed = (time - F64(flight.departs)) / F64(flight.ends() - flight.departs)
  elapsed.clamp(0.0, 1.0) * reach(flight)
}

pub fn point_on(flight: Flight, share: F64) -> Point {
  time = F64(flight.departs) + share / reach(flight) * F64(flight.ends() - flight.departs)
  across = match flight.trip.leg {
    :packet => share
    :ack => 1.0 - share
  }

  Point { x: across * 100.0, y: y_of(time) }
}

// A flight, and how far along it its label sits. In a crowd, that's some pixels below the line.
pub data Rung { flight: Flight, label_share: F64, label_drop: F64 = 0.0 }

pub fn Rung.label_point(self) -> Point {
  point = point_on(@flight, @label_share)
  Point { ..point, y: point.y + @label_drop }
}

// A frozen flight's label can lie well below the last tick.
pub fn ladder_height(rungs: [Rung], last_tick: Int) -> F64 {
  var height = y_of(F64(last_tick + 2))
  for rung in rungs { height = max(height, rung.label_point().y + label_height) }
  height
}

// How far apart two labels are, in labels, on a phone. There, one takes 30% of the gap, and
// crossing.css keeps its middle between 20% and 82%.
fn distance(a: Point, b: Point) -> F64 {
  across = (a.x.clamp(20.0, 82.0) - b.x.clamp(20.0, 82.0)).abs() / 30.0
  max(across, (a.y - b.y).abs() / label_height)
}

// It's 1 if its label would be clear of these, and 0 if it would be right on top of one.
fn Rung.clearance(self, labels: [Point]) -> F64 {
  point = @label_point()
  var least = 1.0
  for label in labels { least = min(least, distance(point, label)) }
  least
}

fn place_label(flight: Flight, taken: [Point]) -> Rung {
  // A delayed flight falls steeply, so a label by its rail would take the next flight's place.
  places = if flight.mishap is some(:delayed(_)) { label_places[1..] } else { label_places[..] }
  for label_share in places {
    rung = Rung { flight, label_share }
    if label_share < reach(flight) and rung.clearance(taken) >= 1.0 { return rung }
  }

  // This ends, since there's always room below the last label.
  var label_drop = 0.0
  loop {
    spares = spare_places
      .filter(share => share <= reach(flight))
      .map(label_share => Rung { flight, label_share, label_drop })
    best = spares.max_by(rung => rung.clearance(taken)) else panic("every flight gets halfway")
    if best.clearance(taken) >= least_clearance { return best }
    label_drop += label_height / 4.0
  }
}

// Gives each label the best place that the earlier ones have left.
pub fn lay_out(flights: [Flight]) -> List<Rung> {
  var rungs = List<Rung>()
  var taken = List<Point>()
  for flight in flights {
    taken.retain(point => point.y > y_of(F64(flight.departs - 1)))
    rung = place_label(flight, taken)
    taken.push(rung.label_point())
    rungs.push(rung)
  }

  rungs
}
