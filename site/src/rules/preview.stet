// What the player is shown of a shot before taking it.
import ./film { Frame }
import ./kick { Shot }

const previewed_share = 0.6
const most_preview_ticks = 400

// The guide on the pitch has its first dot this long after the strike, and the rest this far apart.
pub const ticks_per_dot = 5

// The first part of the real kick. It stops short if the ball hits someone.
pub fn preview_of(shot: Shot) -> List<Frame> {
  opening = shot.play_first(ticks_previewed(shot))
  frames = opening.film.frames
  frames[..opening.first_touch?.tick else frames.size]
}

fn ticks_previewed(shot: Shot) -> Int {
  var ball = shot.strike.launch(shot.spot.ball())
  for tick in 0..most_preview_ticks {
    if ball.position.z < shot.spot.ball().z * (1.0 - previewed_share) { return tick }
    ball.fly()
  }

  most_preview_ticks
}
