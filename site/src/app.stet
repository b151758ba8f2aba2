import widgets/toasts
import widgets/tooltips
import ./keys
import ./views/sidebar { Sidebar }
import ./views/stage { Stage }

view Page() {
  <div class="app" on.keydown={keys.press(event)}>
    <Sidebar/>
    <Stage/>
    <toasts.ToastList/>
    <tooltips.Tooltips/>
  </div>
}
