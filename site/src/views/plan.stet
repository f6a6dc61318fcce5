// The pitch from above, on which the player places the teammate.
import ../draw/camera { Size2 }
import ../draw/plan_view { Plan, draw_placing }
import ../setup
import ./canvases
import ./gestures { Drag, take_arrow }
import ./resizes

// The drag can leave the plan, but the teammate stays where he can be seen.
fn place_with(event: PointerEvent) {
  plan = Plan(setup.shot.spot, Size2 { width: event.width, height: event.height })
  setup.place_screen(plan.place_at(event.x.clamp(0.0, event.width), event.y))
}

pub view ScreenPlan() {
  var drag = Drag()

  task paint {
    restart on setup.shot, resizes.count

    if await canvases.brush_for("plan") is some(brush) {
      draw_placing(brush, setup.shot, setup.preview)
    }
  }

  <canvas
    id="plan"
    class="pad"
    role="application"
    tabindex="0"
    aria-label="Where your teammate stands. Drag, or use the arrow keys."
    aria-describedby="cover"
    on.pointerdown={if @drag.begin(event) { place_with(event) }}
    on.pointermove={if @drag.follows(event) { place_with(event) }}
    on.pointerup={@drag.end(event)}
    on.pointercancel={@drag.end(event)}
    on.keydown={if take_arrow(event) is some((right, up)) { setup.nudge_screen(right, up) }}
  ></canvas>
}
