// The window's size, by which the timeline and the chart are laid out.
pub var width = F64(Window.size().0)
pub var height = F64(Window.size().1)

pub live is_narrow = @width < 860.0

task follow {
  loop {
    await Window.wait_for(["resize"])
    (@width, @height) = (F64(Window.size().0), F64(Window.size().1))
  }
}
