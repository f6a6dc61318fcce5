import browser
import ./draw/brush { Brush }
import ./draw/pitch_view { draw_setup }
import ./rules/coach { opening_shot }

fn paint(canvas: HTMLCanvasElement) {
  if Brush.on(canvas) is some(brush) { draw_setup(brush, opening_shot(:arc)) }
}

view Page() {
  <main>
    <h1>"What the Keeper Saw"</h1>
    <canvas id="pitch" role="img" aria-label="The free kick" on.mount={paint(element)}></canvas>
  </main>
}
