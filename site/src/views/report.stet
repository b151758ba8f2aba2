// What each method had to send again, at the foot of the ladders.
import extra/data_table
import ../display/verdict
import ../lab
import ../rules/settings { Method }
import ./window_chart { WindowCharts }

pub view Report() {
  live columns = [data_table.column("name", "Measure", sortable: false)]
    + Method.all.map(method => data_table.column(method.name, method.title, sortable: false))
  live table = data_table.table(verdict.measures(lab.comparison), measure => measure.name, @columns)

  <section class="report" aria-label="Report">
    <hgroup>
      <h2>{verdict.on_resends(lab.comparison)}</h2>
      <p>
        <span>{verdict.on_time(lab.comparison)}</span>
        " Rewind or scroll up, and click a packet to change the story."
      </p>
      if verdict.on_luck(lab.comparison) is some(luck) { <p class="luck">{luck}</p> }
    </hgroup>
    <data_table.Table table={@table} label="The two methods compared" cards={false}/>
    <WindowCharts/>
  </section>
}
