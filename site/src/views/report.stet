// What each method had to send again, at the foot of the ladders.
import icons { Icon }
import extra/data_table
import ../display/verdict
import ../lab
import ../rules/settings { Method }
import ./window_chart { WindowCharts }

// The report is only drawn at the end of a run, and the student's choice has to outlast it.
pub var is_open = true

pub view Report() {
  live verb = if @is_open { "Fold" } else { "Open" }

  <section class="report" aria-label="Report">
    <header>
      <hgroup>
        <h2>{verdict.headline(lab.comparison)}</h2>
        <p>
          if verdict.on_time(lab.comparison) is some(time) { <span>{time}</span> }
          " Rewind or scroll up, and click a packet to change the story."
        </p>
        if verdict.on_luck(lab.comparison) is some(luck) { <p class="luck">{luck}</p> }
      </hgroup>
      <button
        class="small"
        aria-label="{@verb} the report"
        aria-expanded={@is_open}
        on.click={@is_open = not @is_open}
      >
        <Icon name={if @is_open { icons.chevron_down } else { icons.chevron_up }}/>
        <span class="wide-only">{@verb}</span>
      </button>
    </header>
    if @is_open {
      <Measures/>
      <WindowCharts/>
    }
  </section>
}

view Measures() {
  live columns = [data_table.column("name", "Measure", sortable: false)]
    + Method.all.map(method => data_table.column(method.name, method.title, sortable: false))
  live table = data_table.table(verdict.measures(lab.comparison), measure => measure.name, @columns)

  <data_table.Table table={@table} label="The two methods compared" cards={false}/>
}
