type Step = Int where -10 <= it <= 10
data GridPoint { x: Step, y: Step, z: Step }

fn GridPoint.point(self) -> Vector { Vector { x: F64(@x), y: F64(@y), z: F64(@z) } / 10.0 }

// The slow way to find the gap between two lines is to try many points on each.
fn gap_by_search(capsule: Capsule, eye: Vector, target: Vector) -> F64 {
  var least = F64.infinity()
  for i in 0..=100 {
    for j in 0..=100 {
      on_capsule = capsule.start.toward(capsule.end, F64(i) / 100.0)
      least = min(least, (eye.toward(target, F64(j) / 100.0) - on_capsule).length())
    }
  }

  least
}

test "a capsule hides what a search along both lines says it does" (ends: [GridPoint; 4]) {
  capsule = Capsule { start: ends[0].point(), end: ends[1].point(), radius: 0.3 }
  (eye, target) = (ends[2].point(), ends[3].point())
  gap = gap_by_search(capsule, eye, target)
  if gap < 0.299 { expect capsule.is_between(eye, target) }
  if gap > 0.33 { expect not capsule.is_between(eye, target) }
}

const pole = Capsule { start: Vector { z: 5.0 }, end: Vector { y: 2.0, z: 5.0 }, radius: 0.1 }

test "a pole hides what's behind it, and not what's in front of it or above it" {
  eye = Vector { y: 1.0 }
  expect pole.is_between(eye, Vector { y: 1.0, z: 10.0 })
  expect not pole.is_between(eye, Vector { y: 1.0, z: 4.0 })
  expect not pole.is_between(eye, Vector { y: 3.3, z: 10.0 })
  expect not pole.is_between(eye, Vector { x: 0.21, y: 1.0, z: 10.0 })
}

test "a ball comes back off a pole that it hits, and passes one that it doesn't" {
  var ball = Ball { position: Vector { y: 1.0, z: 5.22 }, velocity: Vector { z: -20.0 } }
  expect not pole.deflect(edit ball, 0.5) and ball.velocity.z == -20.0
  ball.position.z = 5.15
  expect pole.deflect(edit ball, 0.5)
  expect ball.velocity.z.is_near(10.0, 0.001) and ball.position.z.is_near(5.21, 0.001)
}

test "a capsule stops the balls that a search along it finds within reach, and no others" (
  points: [GridPoint; 3],
) {
  capsule = Capsule { start: points[0].point(), end: points[1].point(), radius: 0.3 }
  var ball = Ball { position: points[2].point() }
  gap = gap_by_search(capsule, ball.position, ball.position)
  is_stopped = capsule.deflect(edit ball, 0.5)
  if gap < 0.409 { expect is_stopped }
  if gap > 0.412 { expect not is_stopped }
}
