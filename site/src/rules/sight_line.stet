// The straight line, seen from above, from the keeper on her mark to the ball.
import ./keeper { keeper_z }
import ./spots { Coordinate, Mark, Place, Spot }
import ./vector { Vector }

const her_z: Int = Place.under(Vector { z: keeper_z }).z

// Whether a place is within half a centimeter, sideways, of the line from (mark, 25) to the ball.
pub spec fn is_on_line(spot: Spot, mark: Mark, place: Place) -> Bool {
  length = spot.z - 25
  2 * ((place.x - mark) * length - (spot.x - mark) * (place.z - 25)).abs() <= length
}

// The place on the line that's this far from the goal line. It's none behind her or the ball.
fn place_on_line(spot: Spot, mark: Mark, z: Int) -> Place? {
  claim (result is none) == (z < 25 or z > spot.z)
  claim if result is some(place) { place.z == z and is_on_line(spot, mark, place) }

  if not (her_z <= z <= spot.z) { return none }
  length = spot.z - her_z
  across = (Int(spot.x) - mark) * (z - her_z)
  Place { x: Coordinate(mark + (2 * across + length).floor_div(2 * length)), z: Coordinate(z) }
}

// Where the teammate goes from `start` to be on the line. He slides sideways, and goes up or down
// the line only as far as it takes to be clear of the wall.
pub fn lined_up(spot: Spot, mark: Mark, start: Place) -> Place {
  claim spot.allows(result) and is_on_line(spot, mark, result)

  // No allowed place on the line is nearer to his own distance from the goal line, or as near and
  // closer to the goal.
  claim every other: Place {
    if spot.allows(other) and is_on_line(spot, mark, other) {
      (moved, needed) = ((result.z - start.z).abs(), (other.z - start.z).abs())
      moved < needed or (moved == needed and result.z <= other.z)
    }
  }

  for distance in 0..spot.z {
    invariant every other: Place {
      if spot.allows(other) and is_on_line(spot, mark, other) {
        (other.z - start.z).abs() >= distance
      }
    }

    for z in [start.z - distance, start.z + distance] {
      if place_on_line(spot, mark, z) is some(place) and spot.allows(place) { return place }
    }
  }

  panic("the wall covers the whole line")
}
