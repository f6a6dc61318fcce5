// The free kick as the kicker sees it.
import browser
import ../rules/film { Frame }
import ../rules/keeper { Keeper }
import ../rules/keeper_body { body_of }
import ../rules/kick { Shot }
import ../rules/outfield { Outfield }
import ../rules/preview { ticks_per_dot }
import ../rules/report { Report }
import ../rules/sight { sight_of }
import ../rules/spots { Spot, x_of }
import ../rules/vector { Vector }
import ./brush { Brush, player_color, sight_color }
import ./camera { Camera, Pixel }
import ./kicker { kicker_at, run_up_seconds }
import ./net { draw_net, draw_woodwork }
import ./players { draw_body, draw_players_and_ball }
import ./stadium { draw_stadium }

const edge_shade = "rgb(3 8 18 / 0.55)"

pub fn draw_setup(brush: Brush, shot: Shot, preview: [Frame]) {
  camera = Camera.behind_ball(shot.spot, brush.size)
  ball = shot.spot.ball()
  draw_ground(brush, camera, ball, 0.0)
  if shot.mark() != shot.spot.usual_mark { draw_usual_mark(brush, camera, shot.spot) }
  if camera.project(shot.screen.point()) is some(at) { draw_handle(brush, at) }
  bodies = Outfield(shot.spot, shot.screen).at(0)
    + [kicker_at(shot.spot, -run_up_seconds), body_of(Keeper(x_of(shot.mark())), 0)]
  draw_players_and_ball(brush, camera, bodies, ball, 0.0)
  brush.vignette(edge_shade)
  draw_guide(brush, camera, preview)
  if camera.project(shot.strike.aim.point()) is some(at) { draw_crosshair(brush, at) }
}

// She's drawn faintly where she would usually stand, to show how far she has moved.
fn draw_usual_mark(brush: Brush, camera: Camera, spot: Spot) {
  brush.pen.global_alpha = 0.22
  draw_body(brush, camera, body_of(Keeper(x_of(spot.usual_mark)), 0), 0)
  brush.pen.global_alpha = 1.0
}

// `time` is in seconds from the strike.
pub fn draw_kick(brush: Brush, report: Report, time: F64) {
  camera = Camera.behind_ball(report.shot.spot, brush.size)
  frame = report.frame_at(time)
  cheering = if report.kick.outcome == :goal {
    max(time - report.flight_seconds(), 0.0)
  } else {
    0.0
  }

  draw_ground(brush, camera, frame.ball, cheering)
  draw_streak(brush, camera, report.kick.film.frames[..min(frame.tick, report.last_tick)])
  bodies = report.kick.film.outfield.at(frame.tick)
    + [kicker_at(report.shot.spot, time), body_of(frame.keeper, frame.tick)]
  draw_players_and_ball(brush, camera, bodies, frame.ball, F64(frame.tick) * 0.08)
  brush.vignette(edge_shade)
}

fn draw_streak(brush: Brush, camera: Camera, frames: [Frame]) {
  pixels = frames.filter_map(frame => camera.project(frame.ball))
  brush.line(pixels, "rgb(255 255 255 / 0.45)", 2.0)
}

// The last kick from this spot stays faintly in the picture, as something to adjust from.
pub fn draw_last_kick(brush: Brush, report: Report) {
  camera = Camera.behind_ball(report.shot.spot, brush.size)
  pixels = report.flight().filter_map(frame => camera.project(frame.ball))
  brush.dashed_line(pixels, "rgb(255 255 255 / 0.45)", 1.5)
  end = pixels.last() else return
  brush.cross(end, 4.0, "#ffffff", 2.0)
  brush.label("last kick", end.moved(0.0, -15.0), "#ffffff", height: 10.0)
}

fn draw_ground(brush: Brush, camera: Camera, ball: Vector, cheering: F64) {
  draw_stadium(brush, camera, cheering: cheering)
  draw_net(brush, camera, ball)
  draw_woodwork(brush, camera)
}

// A row of dots that fades out, each with a shadow that shows how far along the ground it is.
fn draw_guide(brush: Brush, camera: Camera, path: [Frame]) {
  for tick in ticks_per_dot..path.size by ticks_per_dot {
    at = camera.project(path[tick].ball) else continue
    below = camera.project(path[tick].ball.at_height(0.0)) else continue
    brush.pen.global_alpha = min(2.5 * (1.0 - F64(tick) / F64(path.size)), 1.0)
    brush.oval(below, at.scale * 0.04, at.scale * 0.015, "rgb(3 24 14 / 0.4)")
    brush.disc(at, at.scale * 0.025 + 2.5, "rgb(7 13 24 / 0.5)")
    brush.disc(at, at.scale * 0.025 + 1.5, sight_color(sight_of(path[tick])))
  }

  brush.pen.global_alpha = 1.0
}

// Arrows at the teammate's feet show that he can be dragged.
fn draw_handle(brush: Brush, feet: Pixel) {
  for side in [-1.0, 1.0] {
    base = feet.moved(side * (feet.scale * 0.55 + 3.0), 0.0)
    brush.fill(
      [base.moved(0.0, -5.0), base.moved(side * 9.0, 0.0), base.moved(0.0, 5.0)],
      player_color,
    )
  }
}

fn draw_crosshair(brush: Brush, at: Pixel) {
  for (color, width) in [("rgb(7 13 24 / 0.7)", 5.0), (player_color, 2.0)] {
    brush.ring(at, 11.0, color, width)
    for (x, y) in [(1.0, 0.0), (-1.0, 0.0), (0.0, 1.0), (0.0, -1.0)] {
      brush.line([at.moved(x * 7.0, y * 7.0), at.moved(x * 17.0, y * 17.0)], color, width)
    }
  }

  brush.disc(at, 2.5, player_color)
}
