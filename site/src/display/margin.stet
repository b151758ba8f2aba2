// What's written beside a ladder's rails: each end's window, at every tick when it changed.
import ../rules/exchange { Event }
import ../rules/run { Run }
import ./buffer { Cell }

pub data Row { key tick: Int, cells: List<Cell> = [], note: Text = "" }

pub fn sender_rows(run: Run) -> List<Row> {
  var rows = List<Row>()
  for tick, frame in run.frames {
    contents = buffer.of_sender(frame)
    cells = contents.cells[contents.start..contents.end]
    if rows.last() is some(previous) and previous.cells == cells { continue }
    rows.push(Row { tick, cells, note: if frame.sender.is_done() { "done" } else { "" } })
  }

  rows
}

// A row shows the window from before it slid, so that the letters just delivered are in it.
// Go-back-N's has room for one, so its row is widened if several packets arrive together.
pub fn receiver_rows(run: Run) -> List<Row> {
  var rows = List<Row>()
  for tick in 1..run.frames.size {
    before = buffer.of_receiver(run.frames[tick - 1])
    after = buffer.of_receiver(run.frames[tick])
    note = refusal_note(run.frames[tick].events)
    if after != before {
      rows.push(Row { tick, cells: after.cells[before.start..max(before.end, after.start)], note })
    } else if not note.is_empty() {
      rows.push(Row { tick, note })
    }
  }

  rows
}

// There's room for just one word, so the commentary has to tell a mixture apart.
fn refusal_note(events: [Event]) -> Text {
  discards = events.count(event => event is :received(_, :discarded, _))
  duplicates = events.count(event => event is :received(_, :duplicate, _))
  match (discards, duplicates) {
    (0, 0) => ""
    (1, 0) => "discarded"
    (_, 0) => "{discards} discarded"
    (0, 1) => "duplicate"
    (0, _) => "{duplicates} duplicates"
    else => "{discards + duplicates} refused"
  }
}
