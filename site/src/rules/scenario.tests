test "accents and emoji travel whole" {
  expect Scenario { message: "e\u{301} 👩‍🔬" }.letters() == ["e\u{301}", " ", "👩‍🔬"]
}

// These join with their neighbors in different ways: two of the last make a flag.
const pieces: List<Text> = ["e", " ", "\r", "\n", "\u{301}", "\u{200d}", "👩", "🔬", "\u{1f1ea}"]

test "a message is split where Unicode says" (picks: List<u8>) {
  message = picks.map(pick => pieces[pick % pieces.size]).join("")
  var expected = List<Text>()
  for letter in unicode.graphemes(message) { expected.push(letter) }
  expected.truncate(24)
  expect Scenario { message }.letters() == expected
}

test "only the first 24 letters are sent" {
  expect not Scenario { message: "é".repeat(24) }.is_cut_short()
  long = Scenario { message: "é".repeat(25) }
  expect long.is_cut_short() and long.letters().size == 24
}

test "the letters spell the message" (message: Text) {
  scenario = Scenario { message }
  spelled = scenario.letters().join("")
  expect message.starts_with(spelled)
  expect (spelled == message) == not scenario.is_cut_short()
}

test "the clock covers both methods" {
  var scenario = Scenario { message: "ab" }
  expect scenario.set_mishap(Trip { leg: :packet, number: 1 }, :lost)
  comparison = scenario.compare()
  expect comparison.eventful_ticks() == [0, 1, 3, 4, 8, 11, 15, 18, 19, 22, 26]
  expect comparison.first_departure(Trip { leg: :packet, number: 1, attempt: 2 }) == 11
  expect comparison.first_departure(Trip { leg: :ack, number: 1 }) is none
}
