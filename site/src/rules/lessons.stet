// Ready-made scenarios, each of which makes one point about the methods.
import ./link { Leg, Mishap, Mishaps, Trip }
import ./scenario { Scenario }

pub table Lesson  | title: Str {
  lost_packet     | "Lost packet"
  lost_ack        | "Lost ACK"
  late_packet     | "Late packet"
  hasty_timer     | "Hasty timer"
  wide_window     | "Wide window"
  stop_and_wait   | "Stop and wait"
  too_few_numbers | "Too few numbers"
  stale_copy      | "Stale copy"
}

pub fn Lesson.scenario(self) -> Scenario {
  match self {
    :lost_packet => Scenario { message: "Packet storm", mishaps: only(:packet, 2, :lost) }
    :lost_ack => Scenario { message: "Got that?", mishaps: only(:ack, 1, :lost) }
    :late_packet => Scenario { message: "After you", mishaps: only(:packet, 1, :delayed(2)) }
    :hasty_timer => Scenario { message: "Hurry up", timeout: 6 }
    :wide_window => Scenario {
      message: "Full speed ahead",
      window: 8,
      mishaps: only(:packet, 3, :lost),
    }
    :stop_and_wait => Scenario { message: "Over", window: 1, mishaps: only(:packet, 1, :lost) }
    :too_few_numbers => {
      var mishaps = Mishaps()
      for number in 0..3 { mishaps[Trip { leg: :ack, number }] = :lost }
      Scenario { message: "Encore", window: 3, bits: 2, mishaps }
    }
    :stale_copy => {
      var mishaps = only(:ack, 0, :delayed(4))
      mishaps[Trip { leg: :packet, number: 0, attempt: 2 }] = :delayed(8)
      Scenario { message: "Boo!", window: 1, bits: 1, mishaps }
    }
  }
}

fn only(leg: Leg, number: Size, mishap: Mishap) -> Mishaps {
  var mishaps = Mishaps()
  mishaps[Trip { leg, number }] = mishap
  mishaps
}

pub fn Lesson.moral(self) -> Text {
  match self {
    :lost_packet => "Go-back-N discards all that follows the gap, and resends it. "
      + "Selective repeat holds those packets, and resends just one."
    :lost_ack => "Go-back-N wins this one, as its next ACK covers the lost one. "
      + "Selective repeat resends a packet that had arrived."
    :late_packet => "Nothing is lost, but packet 2 overtakes packet 1. "
      + "Selective repeat sorts them out, while go-back-N has to resend."
    :hasty_timer => "The link is perfect, but the timer is shorter than a round trip. "
      + "Both methods resend, and still no letter is doubled."
    :wide_window =>
      "A window of 8 keeps the link busy, " + "but now one loss costs go-back-N eight packets."
    :stop_and_wait =>
      "With a window of 1, the two methods are the same: " + "send a packet, and wait for its ACK."
    :too_few_numbers => "Selective repeat takes a resent packet 0 for packet 4. "
      + "Its window is safe only up to half of the numbers."
    :stale_copy => "The window is safe, but a late copy finds its number due again. "
      + "So real networks limit how long a packet can live."
  }
}
