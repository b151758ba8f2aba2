import ../rules/link { Mishap, Trip }

fn ack(number: Size, departs: Int, mishap: Mishap? = none) -> Flight {
  Flight { trip: Trip { leg: :ack, number }, cargo: :ack(number), departs, mishap }
}

test "a flight moves steadily, and stops where it ends" {
  expect [0.0, 2.0, 3.0, 6.0, 9.0].map(time => progress(ack(0, 2), time))
    == [0.0, 0.0, 0.25, 1.0, 1.0]
  expect [3.0, 4.0, 9.0].map(time => progress(ack(0, 2, :lost), time)) == [0.25, 0.5, 0.5]
  expect progress(ack(0, 2, :delayed(4)), 6.0) == 0.5
}

test "ACKs that leave together have their labels in different places" {
  rungs = lay_out([ack(0, 6), ack(2, 6), ack(3, 7)])
  expect rungs.map(rung => rung.label_share) == [0.1, 0.3, 0.1]
}
