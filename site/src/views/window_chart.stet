// What the same mishaps would cost at every window size.
import ../changes
import ../lab
import ../rules/scenario { Comparison, Scenario }
import ../rules/settings { Method, WindowSize, largest_window }
import ./mix_up_mark { MixUpMark }

table Cost | title: Str {
  ticks    | "Ticks to finish"
  resends  | "Packets resent"
}

// What a run had cost when it stopped can't be compared with a whole run's cost.
fn Cost.under(self, comparison: Comparison, method: Method) -> Int? {
  if comparison.run(method).stops() { return none }
  match self {
    :ticks => comparison.run(method).finish_tick()
    :resends => comparison.run(method).final_tally().resent.size
  }
}

data Trial { key window: WindowSize, comparison: Comparison }

pub view WindowCharts() {
  live trials = List.filled_by(largest_window, index => {
    Trial {
      window: index + 1,
      comparison: Scenario { ..lab.scenario, window: index + 1 }.compare(),
    }
  })

  <div class="charts">
    <header>
      <h3>"The same mishaps at each window size"</h3>
      for method in Method.all { <small><i class={method.name}></i>{method.title}</small> }
      if @trials.any(trial => Method.all.any(method => trial.comparison.run(method).stops())) {
        <small><span class="stopped"><MixUpMark/></span>" Stopped"</small>
      }
    </header>
    for cost in Cost.all { <Chart cost={cost} trials={@trials}/> }
  </div>
}

view Chart(cost: Cost, trials: List<Trial>) {
  live highest = trials
      .flat_map(trial => Method.all.filter_map(method => cost.under(trial.comparison, method)))
      .max()
    else 0

  <div class="chart {cost.name}" role="group" aria-label={cost.title}>
    <small>{cost.title}</small>
    <div class="windows">
      for i, half in trials.chunks(largest_window / 2) key i {
        <div class="half">
          for trial in half { <Pair cost={cost} trial={trial} highest={@highest}/> }
        </div>
      }
    </div>
  </div>
}

// Both methods' bars for one window size.
view Pair(cost: Cost, trial: Trial, highest: Int) {
  live readings = Method.all.map(method => reading(method, cost.under(trial.comparison, method)))

  <button
    class="plain"
    aria-label="{cost.title} with window {trial.window}: {@readings.join(", ")}"
    aria-pressed={trial.window == lab.scenario.window}
    on.click={changes.set_window(trial.window)}
  >
    for method in Method.all {
      <span class="bar">
        if cost.under(trial.comparison, method) is some(amount) {
          {amount}
          <i class={method.name} style.--share={F64(amount) / F64(max(highest, 1))}></i>
        } else {
          <span class="stopped"><MixUpMark/></span>
        }
      </span>
    }
    <span class="size">{trial.window}</span>
  </button>
}

fn reading(method: Method, amount: Int?) -> Text {
  if amount is some(figure) { "{method.title} {figure}" } else { "{method.title} stopped" }
}
