// The big picture, in which the player aims and then watches the kick.
import ../commentary { headline }
import ../draw/camera { Camera, Size2 }
import ../draw/eye_view { draw_outlook }
import ../draw/pitch_view { draw_kick, draw_last_kick, draw_setup }
import ../playback
import ../rules/spots { Place }
import ../rules/vector { Vector }
import ../setup
import ./canvases
import ./gestures { Drag, take_arrow }
import ./resizes

// What a drag has hold of. The teammate is held this many meters to the right of his middle.
type Grip = crosshair | teammate(F64)

fn camera_for(event: PointerEvent) -> Camera {
  Camera.behind_ball(setup.shot.spot, Size2 { width: event.width, height: event.height })
}

// A press takes the teammate if it's on him, unless it's on the crosshair too.
fn grip_at(event: PointerEvent) -> Grip {
  camera = camera_for(event)
  if camera.project(setup.shot.strike.aim.point()) is some(aim)
      and (aim.x - event.x).hypot(aim.y - event.y) < 18.0 {
    return :crosshair
  }

  feet = setup.shot.screen.point()
  offset = camera.point_at(event.x, event.y, feet.z) - feet
  half_width = if offset.y < 0.3 { 0.9 } else { 0.4 }
  if offset.x.abs() < half_width and -0.4 < offset.y < 2.0 {
    :teammate(offset.x)
  } else {
    :crosshair
  }
}

fn move(grip: Grip, event: PointerEvent) {
  match grip {
    :crosshair => {
      point = camera_for(event).point_at(event.x, event.y, 0.0) * 100.0
      setup.aim_at(point.x.round().to_int_clamped(), point.y.round().to_int_clamped())
    }
    :teammate(offset) => {
      x = event.x.clamp(0.0, event.width)
      point = camera_for(event).point_at(x, event.y, setup.shot.screen.point().z)
      setup.place_screen(Place.under(point - Vector { x: offset }))
    }
  }
}

pub view AimingPitch() {
  var drag = Drag()
  var grip = Grip.crosshair

  fn follow(event: PointerEvent) {
    if @drag.follows(event) {
      move(@grip, event)
    } else if @drag.is_idle() {
      @grip = grip_at(event)
    }
  }

  task paint {
    restart on setup.shot, resizes.count

    if await canvases.brush_for("pitch") is some(brush) {
      draw_setup(brush, setup.shot, setup.preview)
      if playback.report is some(last) and last.shot.spot == setup.shot.spot {
        draw_last_kick(brush, last.value)
      }
    }

    if await canvases.brush_for("peek") is some(brush) {
      draw_outlook(brush, setup.shot, setup.preview)
    }
  }

  <canvas
    id="pitch"
    class="pad"
    class.on-teammate={@grip != :crosshair}
    role="application"
    tabindex="0"
    aria-label="Aim. Drag, or use the arrow keys."
    aria-describedby="aim"
    on.pointerdown={
      if @drag.begin(event) {
        @grip = grip_at(event)
        follow(event)
      }
    }
    on.pointermove={follow(event)}
    on.pointerup={@drag.end(event)}
    on.pointercancel={@drag.end(event)}
    on.keydown={if take_arrow(event) is some((right, up)) { setup.nudge_aim(right, up) }}
  ></canvas>
  <figure class="peek">
    <canvas id="peek" role="img" aria-label="What the keeper can see now"></canvas>
    <figcaption>"Her view"</figcaption>
  </figure>
}

pub view LivePitch() {
  task paint {
    restart on playback.time, resizes.count

    if await canvases.brush_for("pitch") is some(brush) and playback.report is some(report) {
      draw_kick(brush, report.value, playback.time)
    }
  }

  <canvas id="pitch" role="img" aria-label="The kick, from behind the ball"></canvas>
  <div role="status">
    if playback.is_settled and playback.report is some(report) {
      <p class="banner {report.kick.outcome.name}">
        <strong>{report.kick.outcome.label}</strong>
        <span>{headline(report.value)}</span>
      </p>
    }
  </div>
}
