test "every wall is ten yards from the ball, and has the players that it says" (spot: Spot) {
  expect spot.wall().size == spot.wall_size
  for place in spot.wall() { expect 9.14 < (place.point() - spot.ball()).length() < 9.4 }
}

test "the teammate starts where he's allowed to be" (spot: Spot) {
  expect spot.allows(spot.waiting_place())
}

test "wherever he's dropped, he ends up onside and clear of the wall" (spot: Spot, wanted: Place) {
  place = spot.nearest_allowed(wanted) else panic("there was no place for him")
  expect 700 <= place.z <= spot.z - 200
  for defender in spot.wall() { expect (defender.point() - place.point()).length() > 1.499 }
  if spot.allows(wanted) { expect place == wanted }
}

test "dropped on a defender, he stands just clear" (spot: Spot) {
  for defender in spot.wall() + spot.line_holders() {
    place = spot.nearest_allowed(defender) else panic("there was no place for him")
    expect place.x == defender.x and 150 <= (place.z - defender.z).abs() <= 200
  }
}

test "steps take him through the wall, and stop at the offside line" {
  wall_end = Spot.center.wall()[0]
  start = Place { x: wall_end.x, z: wall_end.z + 155 }
  beyond = Spot.center.step_from(start, 0, -20) else panic("he was stuck")
  expect beyond.z <= wall_end.z - 150
  expect Spot.center.step_from(Place { x: 0, z: 720 }, 0, -20) == Place { x: 0, z: 700 }
  expect Spot.center.step_from(Place { x: 0, z: 700 }, 0, -20) is none
}

test "a step takes him sideways past the widest wall, and right up to the offside line" {
  wall = Spot.close.wall()
  start = Place { x: wall[0].x + 150, z: wall[0].z }
  expect Spot.close.step_from(start, -5, 0) is some(beyond) and beyond.x < wall[4].x
  expect Spot.close.step_from(Place { x: 0, z: 710 }, 0, -20) == Place { x: 0, z: 700 }
}

test "a step goes the way that it's asked, and is refused only if he's allowed nowhere that way" (
  spot: Spot,
  wanted: Place,
) {
  (right, down) = each((1, 0), (-1, 0), (0, 1), (0, -1))
  stride = each(5, 20, 100)
  start = spot.nearest_allowed(wanted) else panic("there was no place for him")
  ahead = List
    .filled_by(4000, i => (start.x + right * (i + 1), start.z + down * (i + 1)))
    .filter_map(((x, z)) => Place { x: try Coordinate.of(x), z: try Coordinate.of(z) })
    .filter(place => spot.allows(place))
  match spot.step_from(start, right * stride, down * stride) {
    some(place) => { expect ahead.has(place) }
    none => { expect ahead.is_empty() }
  }
}
