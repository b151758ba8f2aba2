// How much the browser's window has room for.

var width = Window.size().0

pub live fits_sidebar = @width >= 1120
pub live fits_both_methods = @width >= 740

task follow_resizing {
  loop {
    await Window.wait_for(["resize"])
    @width = Window.size().0
  }
}
