import ./spots { Spot }

// A ball flies at her in plain view, except that from tick 40 to 79 it's at `detour`.
fn watch(detour: Vector) -> Film {
  var film = Film(Outfield(:center, none))
  for tick in 0..120 {
    in_view = Vector { x: 2.0, y: 4.0, z: 25.0 - F64(tick) * 0.12 }
    _ = film.record(if 40 <= tick < 80 { detour } else { in_view }, none, Keeper(0.0))
  }

  film
}

fn behind_wall(position: Int, distance: F64) -> Vector {
  Vector { y: 1.54, z: 0.25 }.toward(Spot.center.wall()[position].point().at_height(1.3), distance)
}

test "whatever the ball does behind the wall, she makes the same guesses" {
  (one, other) = (watch(behind_wall(0, 1.1)), watch(behind_wall(2, 1.4)))
  expect one.frames.count(frame => not frame.is_seen) == 40
  expect one.frames.map(frame => frame.guess) == other.frames.map(frame => frame.guess)
  expect one.frames[39].guess is not none and one.frames[79].guess == one.frames[39].guess
}

test "the same detour in front of the wall does change them" {
  (one, other) = (watch(behind_wall(0, 0.9)), watch(behind_wall(2, 0.8)))
  expect one.frames.all(frame => frame.is_seen)
  expect one.frames.map(frame => frame.guess) != other.frames.map(frame => frame.guess)
}
