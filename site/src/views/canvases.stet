// What every canvas on the page needs.
import browser
import ../draw/brush { Brush }

// A canvas is as large as the layout makes it, so it has to be painted again when this changes.
pub var resize_count = 0

task count_resizes {
  loop {
    await Window.wait_for(["resize"])
    @resize_count += 1
  }
}

// Waits for the page to be laid out, and gives a brush for the cleared canvas.
pub fn brush_for(id: Str) -> Brush? {
  await next_draw()
  Brush.on(try (try document.get_element_by_id(id)).as<HTMLCanvasElement>())
}
