// Each lesson's scenario has to bear out its moral.
import ./settings { Method }

// What go-back-N resends, and then what selective repeat does.
fn resends(lesson: Lesson) -> List<List<Size>> {
  Method.all.map(method => lesson.scenario().run(method).final_tally().resent)
}

expect resends(:lost_packet) == [[2, 3, 4, 5], [2]]
expect resends(:lost_ack) == [[], [1]]
expect resends(:late_packet) == [[2, 3, 4, 5], []]
expect resends(:hasty_timer).all(resent => not resent.is_empty())
expect resends(:wide_window) == [[3, 4, 5, 6, 7, 8, 9, 10], [3]]

test "stop and wait draws the same ladder under both methods" {
  comparison = Lesson.stop_and_wait.scenario().compare()
  expect comparison.go_back_n.flights == comparison.selective_repeat.flights
}

// What each method's mix-up takes its arrival for.
fn mistakes(lesson: Lesson) -> List<Size?> {
  Method.all.map(method => lesson.scenario().run(method).mix_up()?.taken_for)
}

expect mistakes(:too_few_numbers) == [none, 4]
expect mistakes(:stale_copy) == [2, 2]
