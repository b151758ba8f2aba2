import widgets/toasts
import widgets/tooltips
import ./keys
import ./screen
import ./views/sidebar { Sidebar, TopBar }
import ./views/stage { Stage }

view Page() {
  <div class="app" class.with-sidebar={screen.fits_sidebar} on.keydown={keys.press(event)}>
    if screen.fits_sidebar { <Sidebar/> } else { <TopBar/> }
    <Stage/>
    <toasts.ToastList/>
    <tooltips.Tooltips/>
  </div>
}
