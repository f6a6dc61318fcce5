import ../rules/strike { Aim }

const sizes = [Size2 { width: 900.0, height: 600.0 }, Size2 { width: 360.0, height: 320.0 }]

test "the kicker's picture holds the ball and the whole goal, with the kicker's right on the right" {
  (spot, size) = (each(Spot.all), each(sizes))
  camera = Camera.behind_ball(spot, size)
  points = [spot.ball(), Vector { x: -3.66, y: 2.44 }, Vector { x: 3.66 }]
  pixels = points.filter_map(point => camera.project(point))
  expect pixels.count(pixel => 0.0 < pixel.x < size.width and 0.0 < pixel.y < size.height) == 3
  expect pixels[1].x < pixels[0].x < pixels[2].x and pixels[1].y < pixels[2].y < pixels[0].y
}

test "pointing at where an aim is drawn gives that aim" (spot: Spot, aim: Aim) {
  camera = Camera.behind_ball(spot, sizes[0])
  pixel = camera.project(aim.point()) else panic("the aim is behind the camera")
  expect (camera.point_at(pixel.x, pixel.y, 0.0) - aim.point()).length() < 0.001
}

test "a polygon is cut where it passes behind the camera" {
  camera = Camera.behind_ball(:center, sizes[0])
  expect camera.outline([Vector {}, Vector { x: 1.0 }, Vector { z: 90.0 }]).size == 4
  expect camera.outline([Vector { z: 80.0 }, Vector { x: 1.0, z: 80.0 }, Vector { z: 90.0 }]) == []
}
