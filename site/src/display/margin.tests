import ../rules/address { Query }
import ../rules/model { textbook }
import ../rules/samples { Sample }

test "two letters that go-back-N delivers at one tick are both in its row" {
  // Packet 2 leaves at tick 2 and packet 3 at tick 8, and these delays bring both in at tick 14.
  query = Query {
    message: "abcd",
    window: "3",
    timeout: "20",
    mishaps: "packet-2-1-8.packet-3-1-2",
  }

  rows = receiver_rows(address.read_scenario(query).run(:go_back_n))
  expect rows.map(row => "{row.tick}: {row.cells.map(cell => cell.letter).join("")}")
    == ["4: a", "5: b", "14: cd"]
}

test "the letters marked as delivered down the margin spell the message, up to any stop" (
  drawn: Sample,
) {
  sample = drawn.each_numbering()
  scenario = sample.scenario()
  rows = receiver_rows(scenario.run(sample.settings.method))
  delivered = rows.flat_map(row => row.cells.filter(cell => cell.state == :delivered))
  expected = textbook(sample.count, sample.settings, scenario.mishaps, sample.narrowing)
  last = expected.snapshots.last() else panic("there's always a tick 0")
  count = if expected.stop is none { sample.count } else { last.delivered }
  expect delivered.map(cell => cell.letter).join("") == scenario.message.first_bytes(count)

  // That's all that the margin has room for.
  expect rows.all(row => row.cells.size <= scenario.window)
}

// A note is about one packet, unless it begins with a number.
fn packets_in(note: Str) -> Int {
  if note.is_empty() { 0 } else { note.cut(' ').0.to_int() else 1 }
}

test "each packet that arrives is in its tick's row, as kept or as refused" (drawn: Sample) {
  sample = drawn.each_numbering()
  scenario = sample.scenario()
  expected = textbook(sample.count, sample.settings, scenario.mishaps, sample.narrowing)
  packets = expected.lines.filter(line => line.trip.leg == :packet)

  var shown = List<Int>()
  var kept = Set<Size>()
  for row in receiver_rows(scenario.run(sample.settings.method)) {
    kept_before = kept.size
    for cell in row.cells {
      if cell.state != :missing { kept.add(cell.number) }
    }

    shown.grow_by(kept.size - kept_before + packets_in(row.note), row.tick)
  }

  expect shown == packets.filter_map(line => line.arrives).sorted()
}

// Go-back-N's note at this tick, with a window of 4 and a timeout of 5.
fn note_at(tick: Int, message: Str, mishaps: Str) -> Text? {
  run = address.read_scenario(Query { message, window: "4", timeout: "5", mishaps }).run(:go_back_n)
  receiver_rows(run).first_where(row => row.tick == tick)?.note
}

test "packets that are refused together are counted, and named if they're of one kind" {
  expect note_at(6, "abc", "packet-0-1-lost.packet-1-1-1") == "2 discarded"
  expect note_at(10, "ab", "packet-0-2-1") == "2 duplicates"

  // The spare copy of packet 0 comes with packet 2, while packet 1 is missing.
  expect note_at(9, "abc", "packet-1-1-lost.packet-2-1-3") == "2 refused"
}
