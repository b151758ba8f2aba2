// One method's two ends as they are now, drawn above its ladder.
import ../display/buffer { Buffer, Timer }
import ../display/words
import ../lab
import ../playback
import ../rules/settings { Method }

table rule_in_brief(method: Method) -> Str {
  :go_back_n        => "One timer. A timeout resends all that's unacknowledged."
  :selective_repeat => "A timer for each packet. A timeout resends only that one."
}

pub view Ends(method: Method) {
  live exchange = lab.comparison.run(method).at(playback.tick)
  live tally = lab.comparison.run(method).tally(playback.tick)
  live outstanding = @exchange.sender.outstanding_count()

  <section class="ends {method.name}" aria-label="{method.title} buffers">
    <header>
      <h2>{method.title}</h2>
      <p class="tally">
        <span>"{@tally.sent} sent"</span>
        <span class.any-resent={not @tally.resent.is_empty()}>"{@tally.resent.size} resent"</span>
      </p>
    </header>
    <p class="rule muted">{rule_in_brief(method)}</p>
    <dl>
      <dt>
        "Sender"
        <small class="in-use">"{@outstanding} of {@exchange.sender.current_window} out"</small>
      </dt>
      <dd class="sender">
        <Strip
          contents={buffer.of_sender(@exchange)}
          timers={buffer.timers(@exchange.sender)}
          time={playback.time_in(method, playback.time)}
        />
      </dd>
      <dt>"Receiver"</dt>
      <dd class="receiver"><Strip contents={buffer.of_receiver(@exchange)}/></dd>
      <dt>"Delivered"</dt>
      <dd class="delivered-text">"“{@exchange.delivered_text()}”"</dd>
    </dl>
  </section>
}

view Strip(contents: Buffer, timers: List<Timer> = [], time: F64 = 0.0) {
  live cell_percent = 100.0 / F64(max(contents.cells.size, 1))

  <div
    class="strip"
    class.two-digits={contents.cells.any(cell => cell.carried >= 10)}
    style.max-width="{contents.cells.size * 32}px"
  >
    for cell in contents.cells {
      <span
        class="cell {cell.state.name}"
        role="img"
        aria-label={words.cell_description(cell, lab.scenario.bits)}
        data-number={cell.carried}
        data-tip={words.cell_name(cell, words.place_only)}
      >
        if cell.state != :missing { {words.visible(cell.letter)} }
      </span>
    }
    if contents.start < contents.end {
      <span
        class="window"
        style.left="{F64(contents.start) * @cell_percent}%"
        style.width="{F64(contents.end - contents.start) * @cell_percent}%"
      ></span>
    }
    for timer in timers {
      <span
        class="timer"
        style.left="{F64(timer.number) * @cell_percent}%"
        style.width="{@cell_percent}%"
      >
        <span style.width="{percent_left(timer, time)}%"></span>
      </span>
    }
  </div>
}

fn percent_left(timer: Timer, time: F64) -> F64 {
  100.0 - 100.0 * (time - F64(timer.started)) / F64(lab.scenario.timeout)
}
