// The big picture, in which the player aims.
import ../draw/camera { Camera, Size2 }
import ../draw/pitch_view { draw_setup }
import ../setup
import ./canvases
import ./gestures { Drag, take_arrow }

fn aim_with(event: PointerEvent) {
  camera = Camera.behind_ball(setup.shot.spot, Size2 { width: event.width, height: event.height })
  point = camera.point_at(event.x, event.y, 0.0) * 100.0
  setup.aim_at(point.x.round().to_int_clamped(), point.y.round().to_int_clamped())
}

pub view AimingPitch() {
  var drag = Drag()

  task paint {
    restart on setup.shot, canvases.resize_count

    if await canvases.brush_for("pitch") is some(brush) { draw_setup(brush, setup.shot) }
  }

  <canvas
    id="pitch"
    class="pad"
    role="application"
    tabindex="0"
    aria-label="Aim. Drag, or use the arrow keys."
    aria-describedby="aim"
    on.pointerdown={if @drag.begin(event) { aim_with(event) }}
    on.pointermove={if @drag.follows(event) { aim_with(event) }}
    on.pointerup={@drag.end(event)}
    on.pointercancel={@drag.end(event)}
    on.keydown={if take_arrow(event) is some((right, up)) { setup.nudge_aim(right, up) }}
  ></canvas>
}
