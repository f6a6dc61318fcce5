// The free kick as the kicker sees it.
import ../rules/keeper { Keeper }
import ../rules/keeper_body { body_of }
import ../rules/kick { Shot }
import ../rules/lineup { Lineup }
import ./brush { Brush }
import ./camera { Camera }
import ./figures { draw_figures }
import ./net { draw_net, draw_woodwork }
import ./stadium { draw_stadium }

pub fn draw_setup(brush: Brush, shot: Shot) {
  camera = Camera.behind_ball(shot.spot, brush.size)
  ball = shot.spot.ball()
  draw_stadium(brush, camera)
  draw_net(brush, camera, ball)
  draw_woodwork(brush, camera)
  bodies = [body_of(Keeper(shot.spot.keeper_x), 0)] + Lineup(shot.spot, shot.screen).at(0)
  draw_figures(brush, camera, bodies, ball, 0.0)
  brush.vignette("rgb(3 8 18 / 0.55)")
}
