// What's written beside a ladder's rails: each end's window, at every tick when it changed.
import ../rules/exchange { Event }
import ../rules/run { Run }
import ./buffer { Cell }

pub data Row { key tick: Int, cells: List<Cell> = [], note: Text = "" }

pub fn sender_rows(run: Run) -> List<Row> {
  var rows = List<Row>()
  for tick, frame in run.frames {
    contents = buffer.of_sender(frame)
    cells = contents.cells[contents.start..contents.end]
    if rows.last() is some(previous) and previous.cells == cells { continue }
    rows.push(Row { tick, cells, note: if frame.sender.is_done() { "done" } else { "" } })
  }

  rows
}

// A row shows the window from before it slid, so that the letters just delivered are in it.
// Go-back-N's has room for one, so its row is widened if several packets arrive together.
pub fn receiver_rows(run: Run) -> List<Row> {
  var rows = List<Row>()
  for tick in 1..run.frames.size {
    before = buffer.of_receiver(run.frames[tick - 1])
    after = buffer.of_receiver(run.frames[tick])
    if after != before {
      rows.push(Row { tick, cells: after.cells[before.start..max(before.end, after.start)] })
    } else if run.frames[tick].events.filter_map(refusal).first() is some(note) {
      rows.push(Row { tick, note })
    }
  }

  rows
}

fn refusal(event: Event) -> Text? {
  match event {
    :received(_, :discarded, _) => "discarded"
    :received(_, :duplicate, _) => "duplicate"
    else => none
  }
}
