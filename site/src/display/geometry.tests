import ../rules/link { Mishap, Trip }
import ../rules/samples { Sample }
import ../rules/settings { Settings }

fn ack(number: Size, departs: Int, mishap: Mishap? = none) -> Flight {
  Flight { trip: Trip { leg: :ack, number }, cargo: :ack(number), departs, mishap }
}

test "a flight moves steadily, and stops where it ends" {
  expect [0.0, 2.0, 3.0, 6.0, 9.0].map(time => progress(ack(0, 2), time))
    == [0.0, 0.0, 0.25, 1.0, 1.0]
  expect [3.0, 4.0, 9.0].map(time => progress(ack(0, 2, :lost), time)) == [0.25, 0.5, 0.5]
  expect progress(ack(0, 2, :delayed(4)), 6.0) == 0.5
}

test "ACKs that leave together have their labels in different places" {
  rungs = lay_out([ack(0, 6), ack(2, 6), ack(3, 7)])
  expect rungs.map(rung => rung.label_share) == [0.1, 0.3, 0.1]
}

// Where crossing.css puts a tag's middle on a phone, in pixels. The rails are 136 apart there.
fn on_phone(point: Point) -> (F64, F64) { ((point.x * 1.36).clamp(27.0, 112.0), point.y) }

// A tag is at most 40 pixels by 18, and these spots are a little inside its edge.
const spots = [-16.0, 0.0, 16.0].flat_map(x => [-7.0, 0.0, 7.0].map(y => (x, y)))

// The flights whose tags can't be clicked at this tick, because later ones are drawn over them.
fn hidden_at(rungs: [Rung], tick: Int) -> List<Trip> {
  drawn = rungs.filter(rung => tick - 24 <= rung.flight.departs <= tick)
  middles = drawn.map(rung => on_phone(rung.label_point()))
  var hidden = List<Trip>()
  for i, (x, y) in middles {
    is_covered = spots.all(((right, down)) => {
      middles[i + 1..].any(
        it => (x + right - it.0).abs() <= 20.0 and (y + down - it.1).abs() <= 9.0
      )
    })

    if is_covered { hidden.push(drawn[i].flight.trip) }
  }

  hidden
}

fn expect_none_hidden(sample: Sample) {
  run = sample.scenario().run(sample.settings.method)
  rungs = lay_out(run.flights)
  for tick in 0..=run.last_tick() { expect hidden_at(rungs, tick) == [] }
}

test "part of every tag can be clicked, on any ladder" (sample: Sample) {
  expect_none_hidden(sample)
}

test "part of every tag can be clicked, where several close in on one" {
  settings = Settings { method: :go_back_n, window: 8, timeout: 12 }
  expect_none_hidden(Sample { count: 23, settings, clicks: 33, seed: 18 })
}

// Nine packets can arrive at one tick, each with a different delay.
test "part of every tag can be clicked, when the most ACKs leave together" {
  mishap = each(none, some(Mishap.lost), some(Mishap.delayed(1)))
  expect hidden_at(lay_out(List.filled_by(9, number => ack(number, 0, mishap))), 12) == []
}
