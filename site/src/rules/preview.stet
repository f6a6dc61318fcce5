// What the player is shown of a shot before taking it.
import ./keeper { Keeper }
import ./keeper_body { eye_of }
import ./kick { Shot }
import ./lineup { Lineup, is_in_sight }
import ./vector { Vector }

const previewed_share = 0.6
const most_ticks = 400

pub data Sighting { ball: Vector, is_seen: Bool }

// The first part of the flight, a tick at a time, and whether it can be seen from where the keeper
// starts. It stops short if the ball hits someone.
pub fn preview_of(shot: Shot) -> List<Sighting> {
  eye = eye_of(Keeper(shot.spot.keeper_x), 0)
  lineup = Lineup(shot.spot, shot.screen)
  var ball = shot.strike.launch(shot.spot.ball())
  var sightings = List<Sighting>()
  for tick in 0..most_ticks {
    bodies = lineup.at(tick)
    if ball.position.z < shot.spot.ball().z * (1.0 - previewed_share) { break }
    for body in bodies {
      if body.deflect(edit ball) { return sightings }
    }

    sightings.push(Sighting {
      ball: ball.position,
      is_seen: is_in_sight(eye, ball.position, bodies),
    })

    ball.fly()
  }

  sightings
}
