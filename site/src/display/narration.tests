import ../rules/model { Record, textbook }
import ../rules/narrowing { NarrowSize, Narrowing }
import ../rules/samples { Sample }
import ../rules/scenario { Scenario }
import ../rules/settings { Method, Settings }

test "the message is called whole just when all that was typed is acknowledged" (
  drawn: Sample,
  more: Text,
) {
  sample = drawn.each_numbering()
  var scenario = sample.scenario()
  scenario.message += more
  run = scenario.run(sample.settings.method)
  for tick, frame in run.frames {
    story = latest(run, scenario.message, tick) else panic("the first packet leaves at tick 0")
    expect story.sentences.any(sentence => sentence.text.contains("whole message"))
      == (frame.sender.is_done()
        and frame.mix_up is none
        and frame.delivered_text() == scenario.message)
  }
}

// What's said of this very tick, in the sentences that have this phrase.
fn sentences_with(phrase: Str, run: Run, scenario: Scenario, tick: Int) -> List<Text> {
  story = latest(run, scenario.message, tick) else panic("the first packet leaves at tick 0")
  if story.tick != tick { return [] }
  story.sentences.map(sentence => sentence.text).filter(text => text.contains(phrase))
}

fn numbers_in(text: Str) -> List<Int> {
  text.replace(",", "").replace(".", "").words().list().filter_map(word => word.to_int())
}

// By the textbook's ladder, go-back-N had this packet out at one timeout, and by the next had
// neither resent it nor heard an ACK for it.
fn is_still_owed(expected: Record, number: Int, since: Int, now: Int) -> Bool {
  copies = expected.lines.filter(line => line.trip.leg == :packet and line.number == number)
  acks = expected.lines.filter(line => line.trip.leg == :ack and line.number >= number)
  copies.any(line => line.departs < since)
    and not copies.any(line => since <= line.departs < now)
    and not acks.any(line => line.arrives is some(arrival) and arrival <= now)
}

test "a timeout is called starting over just when resends are still owed, and names them all" (
  drawn: Sample,
) {
  sample = drawn.each_numbering()

  // Only a window that's wider than the timeout can be cut short, and few samples have one.
  settings = each(sample.settings, Settings { ..sample.settings, window: 8, timeout: 5 })
  scenario = Sample { ..sample, settings }.scenario()
  run = scenario.run(settings.method)
  expected = textbook(sample.count, settings, scenario.mishaps, sample.narrowing)
  var since = 0
  for tick in expected.timeouts {
    owed =
      List.filled_by(sample.count, n => Int(n)).filter(n => is_still_owed(expected, n, since, tick))
    named = sentences_with("starting over", run, scenario, tick).map(text => numbers_in(text))
    if settings.method == :go_back_n and not owed.is_empty() {
      expect named == [owed]
      expect sentences_with("resend", run, scenario, tick) == []
    } else {
      expect named == []
    }

    since = tick
  }
}

test "go-back-N's timer is said to start again at just the slides that leave a packet out" (
  drawn: Sample,
) {
  sample = drawn.each_numbering()
  scenario = sample.scenario()
  run = scenario.run(sample.settings.method)
  lines = textbook(sample.count, sample.settings, scenario.mishaps, sample.narrowing).lines
  var highest_ack = -1
  for tick in 0..=run.last_tick() {
    var restarting = List<Int>()
    for ack in lines.filter(line => line.trip.leg == :ack and line.arrives == tick) {
      leaves_one_out = lines.any(
        line => line.trip.leg == :packet and line.departs < tick and line.number > ack.number
      )
      if sample.settings.method == :go_back_n and ack.number > highest_ack and leaves_one_out {
        restarting.push(ack.number)
      }

      highest_ack = max(highest_ack, ack.number)
    }

    said = sentences_with("timer starts again", run, scenario, tick)
    expect said.map(text => numbers_in(text)[0]) == restarting
  }
}

// All that's said of narrowing in a run of "Packet storm", with the tick of each sentence.
fn told_of_narrowing(method: Method, tick: Size, size: NarrowSize) -> List<Text> {
  scenario = Scenario { message: "Packet storm", narrowing: Narrowing { tick, size } }
  run = scenario.run(method)
  run.frames.flat_map(frame => {
    sentences_with("narrow", run, scenario, frame.now).map(text => "{frame.now}: {text}")
  })
}

test "a narrowing is told once if it fits, and stage by stage if more is out" (method: Method) {
  expect told_of_narrowing(method, 2, 2) == ["2: The window narrows to 2."]
  expect told_of_narrowing(method, 5, 2) == [
    "5: The window will narrow to 2 as ACKs come.",
    "8: The window narrows to 3, and will reach 2 as ACKs come.",
    "9: The window narrows to 2.",
  ]
  expect told_of_narrowing(method, 2, 1)
    == ["2: The window narrows to 2, and will reach 1 as ACKs come.", "8: The window narrows to 1."]
}

test "a narrowing that does nothing isn't told" (method: Method) {
  for tick in [27, 99] { expect told_of_narrowing(method, tick, 1) == [] }
  for size in [4, 6] { expect told_of_narrowing(method, 2, size) == [] }
}
