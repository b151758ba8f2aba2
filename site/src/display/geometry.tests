import ../rules/link { Mishap, Trip }
import ../rules/samples { Sample }
import ../rules/settings { Settings }

fn ack(number: Size, departs: Int, mishap: Mishap? = none) -> Flight {
  Flight { trip: Trip { leg: :ack, number }, cargo: :ack(number), departs, mishap }
}

test "a flight moves steadily, and stops where it ends" {
  expect [0.0, 2.0, 3.0, 6.0, 9.0].map(time => progress(ack(0, 2), time))
    == [0.0, 0.0, 0.25, 1.0, 1.0]
  expect [3.0, 4.0, 9.0].map(time => progress(ack(0, 2, :lost), time)) == [0.25, 0.5, 0.5]
  expect progress(ack(0, 2, :delayed(4)), 6.0) == 0.5
}

test "ACKs that leave together have their tags in different places" {
  rungs = lay_out([ack(0, 6), ack(2, 6), ack(3, 7)])
  expect rungs.map(rung => rung.tag_share) == [0.1, 0.3, 0.3]
}

// Where crossing.css puts a tag's middle on a phone, in pixels. The rails are 136 apart there.
fn on_phone(point: Point) -> (F64, F64) { ((point.x * 1.36).clamp(27.0, 112.0), point.y) }

// The flights whose tags have a later one over their middle. A tag is at most 40 pixels by 18.
fn hidden(flights: [Flight]) -> List<Trip> {
  middles = lay_out(flights).map(rung => on_phone(rung.tag_point()))
  var trips = List<Trip>()
  for i, (x, y) in middles {
    if middles[i + 1..].any(it => (x - it.0).abs() <= 20.0 and (y - it.1).abs() <= 9.0) {
      trips.push(flights[i].trip)
    }
  }

  trips
}

fn expect_none_hidden(sample: Sample) {
  expect hidden(sample.scenario().run(sample.settings.method).flights) == []
}

test "every tag can be clicked, on any ladder" (sample: Sample) {
  expect_none_hidden(sample.each_numbering())
}

test "every tag can be clicked, where several close in on one" {
  settings = Settings { method: :go_back_n, window: 8, timeout: 12 }
  expect_none_hidden(Sample { count: 23, settings, clicks: 33, seed: 18 })
}

test "every tag can be clicked, where a whole line is taken" {
  settings = Settings { method: :selective_repeat, window: 7, timeout: 7 }
  expect_none_hidden(Sample { count: 22, settings, clicks: 25, seed: 21 })
}

// Nine packets can arrive at one tick, each with a different delay.
test "every tag can be clicked, when the most ACKs leave together" {
  mishap = each(none, some(Mishap.lost), some(Mishap.delayed(1)))
  expect hidden(List.filled_by(9, number => ack(number, 0, mishap))) == []
}
