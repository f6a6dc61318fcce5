// Counts the changes of the window's size, so that a task that depends on the layout can restart.

pub var count = 0

task follow_window {
  loop {
    await Window.wait_for(["resize"])
    @count += 1
  }
}
