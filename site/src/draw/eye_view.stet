// The free kick as the keeper sees it.
import ../rules/ball { ball_radius }
import ../rules/film { Frame }
import ../rules/keeper { Keeper }
import ../rules/keeper_body { eye_of }
import ../rules/kick { Shot }
import ../rules/outfield { Outfield }
import ../rules/report { Report }
import ../rules/sight { Sight, sight_of }
import ../rules/spots { x_of }
import ../rules/vector { Vector }
import ./brush { Brush, sight_color }
import ./camera { Camera, Size2 }
import ./kicker { kicker_at, run_up_seconds }
import ./players { draw_players_and_ball }
import ./stadium { draw_stadium }

const lowering_ticks = 36

// Her view while the shot is being set up.
pub fn draw_outlook(brush: Brush, shot: Shot, preview: [Frame]) {
  ball = shot.spot.ball()
  camera = Camera.through_eye(eye_of(Keeper(x_of(shot.mark())), 0), ball, brush.size)
  draw_stadium(brush, camera)
  bodies = Outfield(shot.spot, shot.screen).at(0) + [kicker_at(shot.spot, -run_up_seconds)]
  draw_players_and_ball(brush, camera, bodies, ball, 0.0)
  for tick in 6..preview.size by 6 {
    draw_dot(brush, camera, preview[tick].ball, sight_of(preview[tick]), 1.5)
  }

  if preview.first() is some(start) { ring_ball(brush, camera, ball, sight_of(start)) }
}

// `time` is in seconds from the strike. Dots show where the ball has been.
pub fn draw_replay(brush: Brush, report: Report, time: F64) {
  frame = report.frame_at(time)
  so_far = report.flight()[..=frame.tick]
  camera = replay_camera(report, frame, brush.size)
  draw_stadium(brush, camera)
  bodies = report.kick.film.outfield.at(frame.tick) + [kicker_at(report.shot.spot, time)]
  draw_players_and_ball(brush, camera, bodies, frame.ball, F64(frame.tick) * 0.08)
  for tick in 0..frame.tick - 3 by 4 {
    draw_dot(brush, camera, so_far[tick].ball, sight_of(so_far[tick]), 2.0)
  }

  ring_ball(brush, camera, frame.ball, sight_of(frame))
  brush.vignette(edge_tint(sight_of(frame)))
}

table edge_tint(sight: Sight) -> Str {
  :seen   => "rgb(3 8 18 / 0.6)"
  :hidden => "rgb(60 25 150 / 0.75)"
  :past   => "rgb(110 116 124 / 0.75)"
}

// After a high ball she looks down again, so that the replay ends on the pitch and not the sky. She
// begins once she has seen the last of the ball, or else just in time for the end.
fn replay_camera(report: Report, frame: Frame, size: Size2) -> Camera {
  (eye, gaze) = (eye_of(frame.keeper, frame.tick), gaze_after(report.flight()[..=frame.tick]))
  last_seen = report.flight().find_last_where(it => it.is_seen) else 0
  start = min(last_seen, report.last_tick - lowering_ticks)
  progress = (F64(frame.tick - start) / F64(lowering_ticks)).clamp(0.0, 1.0)
  level = gaze.at_height(min(gaze.y, eye.y))
  Camera.through_eye(eye, gaze.toward(level, progress * progress * (3.0 - 2.0 * progress)), size)
}

// Her head follows the ball with a little lag, and stays put while it's hidden.
fn gaze_after(frames: [Frame]) -> Vector {
  var gaze = frames[0].ball
  for frame in frames {
    if frame.is_seen { gaze = gaze.toward(frame.ball, 0.1) }
  }

  gaze
}

fn draw_dot(brush: Brush, camera: Camera, ball: Vector, sight: Sight, radius: F64) {
  at = camera.project(ball) else return
  brush.disc(at, radius + 0.8, "rgb(7 13 24 / 0.6)")
  brush.disc(at, radius, sight_color(sight))
}

// Rings the ball, so that it can be found even behind a player.
fn ring_ball(brush: Brush, camera: Camera, ball: Vector, sight: Sight) {
  at = camera.project(ball) else return
  radius = at.scale * ball_radius + 5.0
  brush.ring(at, radius, "rgb(7 13 24 / 0.6)", 4.5)
  brush.ring(at, radius, sight_color(sight), 2.0)
}
