import ./referee { Outcome, judge }

// Sends a ball at the goal from two meters out, and returns how it's judged and where it ends up.
fn shoot(x: F64, y: F64, sideways: F64) -> (Outcome, Vector) {
  velocity = Vector { x: sideways, z: -28.0 }
  var ball = Ball { position: Vector { x, y } - velocity / 14.0, velocity }
  var path = List<Vector>()
  for _ in 0..240 {
    before = ball.position
    ball.fly()
    for part in woodwork { _ = part.deflect(edit ball, 0.6) }
    meet_net(edit ball, before)
    path.push(ball.position)
  }

  (judge(path, none), ball.position)
}

test "a ball can go in off the inside of a post, and comes back off the front of one" {
  expect shoot(3.58, 1.0, 0.0).0 == :goal
  (outcome, end) = shoot(3.72, 1.0, 0.0)
  expect outcome == :miss and end.z > 1.0
}

test "a ball that hits the side netting stays outside" {
  (outcome, end) = shoot(4.1, 1.0, -15.0)
  expect outcome == :miss and end.x > 3.72
}

test "around the frame, a ball ends up in the net exactly when it's given as a goal" {
  for across in 0..40 {
    for height in 0..30 {
      for sideways in [-20.0, -8.0, 0.0, 8.0, 20.0] {
        (outcome, end) = shoot(3.2 + F64(across) * 0.025, 2.0 + F64(height) * 0.03, sideways)
        expect (outcome == :goal) == (end.x.abs() < 3.66 and end.y < 2.44 and -1.8 < end.z < -0.11)
      }
    }
  }
}

test "the fastest ball can't jump through a post or the bar between two ticks" {
  (x, y) = each((-3.72, 1.0), (3.72, 1.0), (0.0, 2.5))
  for start in 0..20 {
    var ball = Ball {
      position: Vector { x, y, z: 0.5 + F64(start) * 0.01 },
      velocity: Vector { z: -120.0 / 3.6 },
    }

    for _ in 0..12 {
      before = ball.position
      ball.fly()
      for part in woodwork { _ = part.deflect(edit ball, 0.6) }
      meet_net(edit ball, before)
    }

    expect ball.position.z > 0.17
  }
}
