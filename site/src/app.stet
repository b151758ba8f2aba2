import widgets/tooltips
import ./views/sidebar { Sidebar }
import ./views/stage { Stage }

view Page() {
  <div class="app">
    <Sidebar/>
    <Stage/>
    <tooltips.Tooltips/>
  </div>
}
