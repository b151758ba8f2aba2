// What the two ends' buffers show.
import ../rules/exchange { Exchange }
import ../rules/numbering
import ../rules/receiver
import ../rules/sender { Sender, Slot }

pub table CellState | meaning: Str {
  unsent            | "not sent"
  waiting           | "awaiting ACK"
  overdue           | "timed out"
  resent            | "resent"
  acknowledged      | "acknowledged"
  missing           | "not received"
  held              | "held"
  delivered         | "delivered"
}

pub data Cell { key number: Size, carried: Size, letter: Text, state: CellState }

// There's a cell for each packet. Those in the window run from `start` to just before `end`.
pub data Buffer { cells: List<Cell>, start: Int, end: Int }

fn state_of(slot: Slot) -> CellState {
  match slot.status {
    :unsent => :unsent
    :waiting => if slot.attempts > 1 { :resent } else { :waiting }
    :overdue => :overdue
    :acknowledged => :acknowledged
  }
}

pub fn of_sender(exchange: Exchange) -> Buffer {
  sender = exchange.sender
  cells = List.filled_by(sender.slots.size, number => Cell {
    number,
    carried: numbering.carried(number, sender.settings.bits),
    letter: exchange.letters[number],
    state: state_of(sender.slots[number]),
  })

  end = min(sender.base + sender.current_window, cells.size)
  Buffer { cells, start: sender.base, end }
}

fn received_cell(exchange: Exchange, number: Size) -> Cell {
  carried = numbering.carried(number, exchange.receiver.settings.bits)
  if exchange.receiver.delivered.get(number) is some(letter) {
    Cell { number, carried, letter, state: :delivered }
  } else if exchange.receiver.held.get(number) is some(letter) {
    Cell { number, carried, letter, state: :held }
  } else {
    Cell { number, carried, letter: "", state: :missing }
  }
}

pub fn of_receiver(exchange: Exchange) -> Buffer {
  cells = List.filled_by(exchange.letters.size, number => received_cell(exchange, number))
  start = exchange.receiver.delivered.size
  end = min(start + receiver.window_size(exchange.receiver.settings), cells.size)
  Buffer { cells, start, end }
}

// A running timer, and the packet under which it's drawn.
pub data Timer { key number: Size, started: Int }

// Go-back-N has just one timer, which belongs to its oldest unacknowledged packet.
pub fn timers(sender: Sender) -> List<Timer> {
  var running = List<Timer>()
  for number, slot in sender.slots {
    has_timer = sender.settings.method == :selective_repeat or number == sender.base
    if has_timer and slot.is_outstanding() {
      running.push(Timer { number, started: sender.timer_start(number) })
    }
  }

  running
}
