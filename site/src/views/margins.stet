// The history of each end's window, drawn beside its rail.
import icons { Icon }
import ../display/geometry { y_of }
import ../display/margin { Row }
import ../display/words
import ../lab
import ../playback
import ../rules/settings { Method }

pub view SenderMargin(method: Method) {
  live rows = margin.sender_rows(lab.comparison.run(method))
  live timeouts = lab.comparison.run(method).timeout_ticks()

  <div class="margin sending" aria-hidden="true">
    for tick in @timeouts if tick <= playback.furthest_tick { <Timeout tick={tick}/> }
    for row in @rows if row.tick <= playback.furthest_tick { <Snapshot row={row}/> }
  </div>
}

pub view ReceiverMargin(method: Method) {
  live rows = margin.receiver_rows(lab.comparison.run(method))

  <div class="margin receiving" aria-hidden="true">
    for row in @rows if row.tick <= playback.furthest_tick { <Snapshot row={row}/> }
  </div>
}

view Snapshot(row: Row) {
  <div
    class="snapshot"
    class.rewound={playback.tick < row.tick}
    data-tick={row.tick}
    style.top="{y_of(F64(row.tick))}px"
  >
    for cell in row.cells {
      <span class="cell {cell.state.name}">
        if cell.state is :held | :delivered { {words.visible(cell.letter)} } else { {cell.carried} }
      </span>
    }
    if not row.note.is_empty() { <span class="note">{row.note}</span> }
  </div>
}

// The bar covers the whole time for which the timer ran, and ends at the alarm.
view Timeout(tick: Int) {
  live top = y_of(F64(tick - lab.scenario.timeout))

  <div
    class="timeout"
    class.rewound={playback.tick < tick}
    style.top="{@top}px"
    style.height="{y_of(F64(tick)) - @top}px"
  >
    <span data-tip="Timeout at tick {tick}"></span>
    <span class="bell"><Icon name={icons.alarm_clock}/></span>
  </div>
}
