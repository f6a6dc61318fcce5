import ./spots { x_of }

fn eye_at(spot: Spot) -> Vector { Vector { x: x_of(spot.usual_mark), y: 1.5, z: 0.3 } }

test "the keeper stands where she can see the ball, until the teammate steps in the way" (
  spot: Spot,
) {
  (eye, ball) = (eye_at(spot), spot.ball())
  expect is_in_sight(eye, ball, Outfield(spot, spot.waiting_place()).at(0))
  expect not is_in_sight(eye, ball, Outfield(spot, Place.under(eye.toward(ball, 0.4))).at(0))
}

test "the wall hides a low ball, but not one that's over it or past it" {
  bodies = Outfield(:center, none).at(0)
  (eye, defender) = (eye_at(:center), Spot.center.wall()[1].point())
  expect not is_in_sight(eye, eye.toward(defender.at_height(1.3), 1.2), bodies)
  expect is_in_sight(eye, eye.toward(defender.at_height(2.0), 1.2), bodies)
  expect is_in_sight(eye, eye.toward(defender.at_height(1.3), 0.9), bodies)
}

test "the wall's jump hides a higher ball, and shows one that's under their boots" {
  bodies = Outfield(:center, none).at(94)
  (eye, defender) = (eye_at(:center), Spot.center.wall()[1].point())
  expect not is_in_sight(eye, eye.toward(defender.at_height(2.0), 1.2), bodies)
  expect is_in_sight(eye, eye.toward(defender.at_height(0.25), 1.05), bodies)
}

test "she can't see a ball that's behind her" {
  expect not is_in_sight(eye_at(:arc), Vector { y: 1.0, z: 0.2 }, [])
}

test "a body hides the ball exactly when one of its limbs does" (spot: Spot, tick: u8) {
  eye = eye_at(spot)
  for body in Outfield(spot, spot.waiting_place()).at(tick) {
    for i in 0..300 {
      offset = Vector { x: F64(i % 15 - 7) * 0.07, y: F64(i / 15 - 10) * 0.12 }
      ball = eye.toward(body.pose.hips + offset, 1.2)
      expect body.hides(eye, ball) == body.limbs.any(limb => limb.shape.is_between(eye, ball))
    }
  }
}
