// Says in words what has just happened under one method, and why.
import ../rules/exchange { AckEffect, Event, Exchange, MixUp }
import ../rules/link { Flight }
import ../rules/numbering
import ../rules/receiver { Outcome }
import ../rules/run { Run }
import ../rules/sender { Sender }
import ../rules/settings { Bits, Settings }
import ./words { numbered }

pub type Tone = routine | loss | recovery | finish | stop
pub data Sentence { text: Text, tone: Tone = :routine }
pub data Story { tick: Int, sentences: List<Sentence> }

// The story of the latest tick, up to this one, at which anything happened. `message` is all that
// was typed, which may be more than the run sends.
pub fn latest(run: Run, message: Str, tick: Int) -> Story? {
  frame = try run.frames.last_where(frame => frame.now <= tick and not frame.events.is_empty())
  before = run.frames.get(frame.now - 1)?.sender else Sender(run.settings, frame.letters.size)
  var sentences = frame.events.map(event => describe(event, before))
  if frame.sender.is_done() and frame.mix_up is none {
    sentences.push(Sentence { text: describe_finish(frame, message), tone: :finish })
  } else if has_just_filled_window(frame) {
    sentences.push(Sentence { text: "The window is now full, so the sender has to wait." })
  }

  Story { tick: frame.now, sentences }
}

fn describe_finish(frame: Exchange, message: Str) -> Text {
  if frame.delivered_text() == message {
    "The whole message is acknowledged."
  } else {
    "The first {frame.letters.size} letters are acknowledged, and no more are sent."
  }
}

// Once ACKs are coming back, nearly every packet fills the window, and that isn't worth saying.
fn has_just_filled_window(frame: Exchange) -> Bool {
  [:sent(flight)] = frame.events.filter(event => event is not :narrowed(_, _)) else return false
  end = frame.sender.base + frame.sender.current_window
  not flight.is_resend() and frame.sender.next == end and end < frame.letters.size
}

// `before` is the sender as it was when the event's tick began.
fn describe(event: Event, before: Sender) -> Sentence {
  bits = before.settings.bits
  match event {
    :sent(flight) => describe_send(flight, bits)
    :lost(flight) => Sentence {
      text: "{words.flight_name(flight, bits)} is lost, and neither end is told.",
      tone: :loss,
    }
    :received(flight, outcome, reply) => Sentence {
      text: describe_arrival(flight.trip.number, outcome, reply, bits),
    }
    :acknowledged(number, effect) => Sentence { text: describe_ack(number, effect, before) }
    :timed_out(numbers) => Sentence { text: describe_timeout(numbers, before), tone: :recovery }
    :narrowed(window, goal) => Sentence { text: describe_narrowing(window, goal, before) }
    :mixed_up(mix_up) => Sentence {
      text: "Mix-up! {describe_mix_up(mix_up, before)} {blame(before.settings)}",
      tone: :stop,
    }
  }
}

fn describe_send(flight: Flight, bits: Bits?) -> Sentence {
  name = "Packet {numbered(flight.trip.number, bits)}"
  if flight.is_resend() {
    Sentence { text: "{name} is resent.", tone: :recovery }
  } else {
    Sentence { text: "{name} is sent." }
  }
}

fn describe_arrival(number: Size, outcome: Outcome, reply: Size?, bits: Bits?) -> Text {
  fate = match outcome {
    :delivered(1) => "arrives in order and is delivered"
    :delivered(count) => "fills the gap, so {count} letters are delivered at once"
    :held => "arrives out of order and is held"
    :discarded => "arrives out of order and is discarded"
    :duplicate => "arrives again and is dropped"
  }

  answer = if reply is some(ack) {
    "ACK {numbered(ack, bits)} goes back"
  } else {
    "There's nothing to ACK yet"
  }

  "Packet {numbered(number, bits)} {fate}. {answer}."
}

fn describe_ack(number: Size, effect: AckEffect, before: Sender) -> Text {
  name = "ACK {numbered(number, before.settings.bits)}"
  match effect {
    // ACKs are heard before anything is sent, so a packet that leaves at this tick isn't out yet.
    :slid(distance) if before.settings.method == :go_back_n and number + 1 < before.next =>
      "{name} slides the window by {distance}. The timer starts again."
    :slid(distance) => "{name} slides the window by {distance}."
    :marked => "{name} stops its packet's timer, but an older packet holds the window back."
    :ignored => "{name} tells the sender nothing new."
  }
}

fn describe_timeout(numbers: [Size], before: Sender) -> Text {
  bits = before.settings.bits
  unreached = numbers.filter(number => before.slots[number].status == :overdue)
  match (before.settings.method, numbers) {
    (:go_back_n, _) if not unreached.is_empty() =>
      "Timeout! The sender is starting over without having reached {list_packets(unreached, bits)}."
    (:go_back_n, [first, .., last]) => "Timeout! The sender goes back to resend "
      + "packets {numbered(first, bits)} to {numbered(last, bits)}."
    else => "Timeout! Packet {numbered(numbers[0], bits)} still has no ACK."
  }
}

fn describe_narrowing(window: Int, goal: Int, before: Sender) -> Text {
  if window == goal {
    "The window narrows to {goal}."
  } else if window < before.current_window {
    "The window narrows to {window}, and will reach {goal} as ACKs come."
  } else {
    "The window will narrow to {goal} as ACKs come."
  }
}

fn describe_mix_up(mix_up: MixUp, before: Sender) -> Text {
  MixUp { flight, taken_for } = mix_up

  // The sentence ends with the carried number, so the name goes without it.
  name = words.flight_name(flight, words.place_only)
  mistake = match flight.trip.leg {
    :packet => "The receiver takes {name.lower_ascii()} for packet {taken_for}"
    :ack => "The sender takes {name} for ACK {taken_for}"
  }

  aside = if taken_for < before.slots.size { "" } else { ", which the message doesn't have" }
  "{mistake}{aside}, as both carry number {numbering.carried(taken_for, before.settings.bits)}."
}

fn blame(settings: Settings) -> Text {
  cause = if numbering.is_safe(settings) { "a delay" } else { "too large a window" }
  "The run stops, and {cause} is to blame."
}

fn list_packets(numbers: [Size], bits: Bits?) -> Text {
  last = numbered(numbers[numbers.size - 1], bits)
  others = numbers[..numbers.size - 1].map(number => numbered(number, bits))
  if others.is_empty() { "packet {last}" } else { "packets {others.join(", ")} and {last}" }
}

expect list_packets([5, 6, 7], none) == "packets 5, 6 and 7"
expect list_packets([7, 8], 3) == "packets 7 and 8 (number 0)"
