import ../rules/samples { Sample }

test "the message is called whole just when all that was typed is acknowledged" (
  sample: Sample,
  more: Text,
) {
  var scenario = sample.scenario()
  scenario.message += more
  run = scenario.run(sample.settings.method)
  for tick, frame in run.frames {
    story = latest(run, scenario.message, tick) else panic("the first packet leaves at tick 0")
    expect story.sentences.any(sentence => sentence.text.contains("whole message"))
      == (frame.sender.is_done() and frame.delivered_text() == scenario.message)
  }
}
