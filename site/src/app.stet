import widgets/toasts
import widgets/tooltips
import ./views/sidebar { Sidebar }
import ./views/stage { Stage }

view Page() {
  <div class="app">
    <Sidebar/>
    <Stage/>
    <toasts.ToastList/>
    <tooltips.Tooltips/>
  </div>
}
