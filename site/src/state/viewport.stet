// The window's width, by which the timeline and the chart are laid out.
pub var width = F64(Window.size().0)

pub live is_narrow = @width < 860.0

task follow {
  loop {
    await Window.wait_for(["resize"])
    @width = F64(Window.size().0)
  }
}
