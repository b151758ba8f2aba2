import ../rules/link { Trip }
import ../rules/model { textbook }
import ../rules/samples { Sample }
import ../rules/settings { Method, Settings }

// The mishaps that are on something that this method sends, by the textbook.
fn met_by(method: Method, sample: Sample, scenario: Scenario) -> List<Trip> {
  lines = textbook(
    sample.count,
    Settings { ..sample.settings, method },
    scenario.mishaps,
    sample.narrowing,
  ).lines
  scenario.mishaps.keys().filter(trip => lines.any(line => line.trip == trip))
}

test "the report counts the mishaps that each method met, and those that it alone met" (
  drawn: Sample,
) {
  sample = drawn.each_numbering()
  scenario = sample.scenario()
  comparison = scenario.compare()
  going_back = met_by(:go_back_n, sample, scenario)
  selecting = met_by(:selective_repeat, sample, scenario)
  expect measures(comparison).first_where(it => it.name == "Mishaps met") == Measure {
    name: "Mishaps met",
    go_back_n: "{going_back.size}",
    selective_repeat: "{selecting.size}",
  }

  shared = going_back.count(trip => selecting.has(trip))
  figures = (on_luck(comparison) else "").words().list().filter_map(word => word.to_int())
  if going_back == selecting {
    expect on_luck(comparison) is none
  } else {
    expect figures == [going_back.size - shared, selecting.size - shared]
  }
}
