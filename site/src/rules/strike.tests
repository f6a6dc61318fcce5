const spot = Vector { x: -4.0, y: ball_radius, z: 22.0 }

fn arrival(strike: Strike) -> Vector {
  var ball = strike.launch(spot)
  while ball.position.z > 0.0 { ball.fly() }
  ball.position
}

fn struck(right: Offset, above: Offset) -> Vector {
  arrival(Strike { aim: Aim { x: 0, y: 200 }, power: 95, contact: Contact { right, above } })
}

test "a clean, firm strike goes where it's aimed" (aim: Aim) {
  power: Power = each(85, 100, 120)
  expect (arrival(Strike { aim, power }) - aim.point()).length() < 0.2
}

test "the ball curls away from the side that's struck" {
  expect -3.5 < struck(100, 0).x < -2.5
  expect 2.5 < struck(-100, 0).x < 3.5
  expect -1.9 < struck(50, 0).x < -1.2
}

test "striking above the middle makes it dip, and below makes it rise" {
  expect struck(0, 40).y < 1.2
  expect struck(0, -40).y > 2.8
}

test "a strike on the edge loses 12% of its speed" {
  clean = Strike { aim: Aim { x: 0, y: 100 }, power: 90 }
  glancing = Strike { ..clean, contact: Contact { right: 60, above: 80 } }
  expect clean.launch(spot).velocity.length().is_near(25.0, 0.001)
  expect glancing.launch(spot).velocity.length().is_near(22.0, 0.001)
}

test "the ball never sinks into the grass or gains energy" (strike: Strike) {
  var ball = strike.launch(spot)
  launch_speed = ball.velocity.length()
  for _ in 0..1000 {
    ball.fly()
    expect ball.position.y >= ball_radius and ball.velocity.length() <= launch_speed
  }
}

test "any point on the pad gives a contact on the ball" (right: i16, above: i16) {
  contact = Contact.nearest(F64(right), F64(above))
  expect contact.right * right >= 0 and contact.above * above >= 0
}

expect Contact.nearest(30.0, -40.0) == Contact { right: 30, above: -40 }
expect Contact.nearest(300.0, -400.0) == Contact { right: 60, above: -80 }
expect Aim.nearest(-900, 700) == Aim { x: -800, y: 500 }
