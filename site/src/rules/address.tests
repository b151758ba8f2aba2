test "an address has the bits and the narrowing only if the scenario has them" {
  var scenario = Scenario { message: "a&b", window: 2, timeout: 7 }
  expect write_scenario(scenario) == "?message=a%26b&window=2&timeout=7&mishaps="
  scenario.bits = 3
  scenario.narrowing = Narrowing { tick: 8, size: 1 }
  expect write_scenario(scenario) == "?message=a%26b&window=2&timeout=7&bits=3&mishaps=&narrow=8-1"
}

test "mishaps read back as they were written" (strikes: [(Leg, u8, u8, Mishap); 3]) {
  mishaps = Map.of(
    strikes,
    ((leg, number, resends, mishap)) => (Trip { leg, number, attempt: Int(resends) + 1 }, mishap),
  )
  expect read_scenario(Query { message: "", mishaps: write_mishaps(mishaps) }).mishaps == mishaps
}

test "the parts of a damaged link that make sense are kept" {
  damaged = "packet-1-1-0.ack-2-0-lost.frog-1-1-lost.packet-1-1-99.ack-3-2-8.packet-4"
  scenario = read_scenario(Query { message: "hi", window: "0", timeout: "soon", mishaps: damaged })
  expect (scenario.window, scenario.timeout) == (4, 10)
  expect write_mishaps(scenario.mishaps) == "ack-3-2-8"
}

test "a link can't ask for an endless run" {
  losses = List.filled_by(5000, n => "packet-0-{n + 1}-lost").join(".")
  expect read_scenario(Query { message: "hi", mishaps: losses }).mishaps.size == 60
}

test "a link can't ask for a letter with thousands of accents" {
  expect read_scenario(Query { message: "a" + "\u{301}".repeat(9000) }).letters()[0].size <= 600
}

test "the longest message that can be typed survives a link" {
  message = each("語".repeat(200), "😀".repeat(100))
  expect read_scenario(Query { message }).message == message
}

test "a link's message keeps as much of its beginning as fits, less its line breaks" (
  lines: List<(Text, Bool)>,
  spare: u8,
) {
  // The padding brings the limit to somewhere in the lines, or just past them.
  var text = "a".repeat(600 - Int(spare % 32))
  for (line, is_return) in lines {
    text += line + (if is_return { "\r" } else { "\n" })
  }

  var expected = ""
  for character in text.chars {
    if character is '\n' | '\r' { continue }
    if expected.size + "{character}".size > 600 { break }
    expected.push_char(character)
  }

  expect read_scenario(Query { message: text }).message == expected
}

test "a link's numbers are unlimited unless it has 1 to 4 bits" {
  bits = each("", "0", "5", "x", "-1", "2.0")
  expect read_scenario(Query { message: "hi", bits }).bits is none
}

test "a narrowing reads back as it was written" (narrowing: Narrowing) {
  expect read_scenario(Query { message: "hi", narrow: write_narrowing(narrowing) }).narrowing
    == narrowing
}

test "a link's narrowing is a tick from 0 up and a size from 1 to 7, or else there's none" {
  expect read_scenario(Query { message: "hi", narrow: "0-7" }).narrowing
    == Narrowing { tick: 0, size: 7 }
  narrow = each("", "2-0", "2-8", "2", "x-2", "2-", "-2", "-1-2", "+1-2", "2-2-2", "2.0-2", "2-2 ")
  expect read_scenario(Query { message: "hi", narrow }) == Scenario { message: "hi" }
}
