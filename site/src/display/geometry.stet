// Where things go on the ladder. Time runs down the page, from the sender's rail on the left to
// the receiver's on the right.
import ../rules/link { Flight }

const tick_height = 22.0
const top_margin = 22.0

// These are the shares of its crossing at which a flight's label may sit, best first.
const label_places = [0.1, 0.3, 0.5, 0.7]

// If those are all taken, it goes at whichever of these is least crowded.
const spare_places = List.filled_by(17, n => 0.1 + 0.05 * F64(n))

// `x` is a percentage of the gap between the rails, and `y` is in pixels.
pub data Point { x: F64, y: F64 }

pub fn y_of(time: F64) -> F64 { top_margin + time * tick_height }

// The share of the gap that a flight gets across.
pub fn reach(flight: Flight) -> F64 {
  if flight.is_lost() { 0.5 } else { 1.0 }
}

// The share of the gap that it has crossed by this time.
pub fn progress(flight: Flight, time: F64) -> F64 {
  elapsed = (time - F64(flight.departs)) / F64(flight.ends() - flight.departs)
  elapsed.clamp(0.0, 1.0) * reach(flight)
}

pub fn point_on(flight: Flight, share: F64) -> Point {
  time = F64(flight.departs) + share / reach(flight) * F64(flight.ends() - flight.departs)
  across = match flight.trip.leg {
    :packet => share
    :ack => 1.0 - share
  }

  Point { x: across * 100.0, y: y_of(time) }
}

// A flight, and how far along it its label sits.
pub data Rung { flight: Flight, label_share: F64 }

pub fn Rung.label_point(self) -> Point { point_on(@flight, @label_share) }

// How far this point is from the nearest label, in labels. At 1 or more, there's room for another.
fn clearance(point: Point, labels: [Point]) -> F64 {
  distances = labels.map(label => {
    max((point.x - label.x).abs() / 19.0, (point.y - label.y).abs() / (tick_height * 0.9))
  })

  distances.min() else 1.0
}

fn label_share(flight: Flight, taken: [Point]) -> F64 {
  // A delayed flight falls steeply, so a label by its rail would take the next flight's place.
  places = if flight.mishap is some(:delayed(_)) { label_places[1..] } else { label_places[..] }
  for share in places {
    if share <= reach(flight) and clearance(point_on(flight, share), taken) >= 1.0 { return share }
  }

  spares = spare_places.filter(share => share <= reach(flight))
  spares.max_by(share => clearance(point_on(flight, share), taken))
    else panic("every flight gets halfway")
}

// Gives each label the best place that the earlier ones have left.
pub fn lay_out(flights: [Flight]) -> List<Rung> {
  var rungs = List<Rung>()
  var taken = List<Point>()
  for flight in flights {
    taken.retain(point => point.y > y_of(F64(flight.departs - 1)))
    rung = Rung { flight, label_share: label_share(flight, taken) }
    taken.push(rung.label_point())
    rungs.push(rung)
  }

  rungs
}
