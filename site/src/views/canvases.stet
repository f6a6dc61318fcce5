// What every canvas on the page needs.
import browser
import ../draw/brush { Brush }

// Waits for the page to be laid out, and gives a brush for the cleared canvas. A canvas is as large
// as the layout makes it, so it has to be painted again when `resizes.count` changes.
pub fn brush_for(id: Str) -> Brush? {
  await next_draw()
  Brush.on(try (try document.get_element_by_id(id)).as<HTMLCanvasElement>())
}
