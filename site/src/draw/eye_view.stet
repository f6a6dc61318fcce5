// The free kick as the keeper sees it.
import ../rules/ball { ball_radius }
import ../rules/keeper { Keeper }
import ../rules/keeper_body { eye_of }
import ../rules/kick { Shot }
import ../rules/lineup { Lineup }
import ../rules/preview { Sighting }
import ../rules/vector { Vector }
import ./brush { Brush, sight_color }
import ./camera { Camera }
import ./figures { draw_figures }
import ./kicker { kicker_at, run_up_seconds }
import ./stadium { draw_stadium }

// Her view while the shot is being set up.
pub fn draw_outlook(brush: Brush, shot: Shot, preview: [Sighting]) {
  ball = shot.spot.ball()
  camera = Camera.through_eye(eye_of(Keeper(shot.spot.keeper_x), 0), ball, brush.size)
  draw_stadium(brush, camera)
  bodies = Lineup(shot.spot, shot.screen).at(0) + [kicker_at(shot.spot, -run_up_seconds)]
  draw_figures(brush, camera, bodies, ball, 0.0)
  for tick in 6..preview.size by 6 {
    draw_dot(brush, camera, preview[tick].ball, preview[tick].is_seen, 1.5)
  }

  if preview.first() is some(start) { draw_marker(brush, camera, ball, start.is_seen) }
}

fn draw_dot(brush: Brush, camera: Camera, ball: Vector, is_seen: Bool, radius: F64) {
  at = camera.project(ball) else return
  brush.disc(at, radius + 0.8, "rgb(7 13 24 / 0.6)")
  brush.disc(at, radius, sight_color(is_seen))
}

// Rings the ball, so that it can be found even behind a player.
fn draw_marker(brush: Brush, camera: Camera, ball: Vector, is_seen: Bool) {
  at = camera.project(ball) else return
  radius = at.scale * ball_radius + 5.0
  brush.ring(at, radius, "rgb(7 13 24 / 0.6)", 4.5)
  brush.ring(at, radius, sight_color(is_seen), 2.0)
}
