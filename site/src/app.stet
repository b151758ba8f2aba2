import widgets/tooltips
import ./views/stage { Stage }

view Page() {
  <div class="app">
    <Stage/>
    <tooltips.Tooltips/>
  </div>
}
