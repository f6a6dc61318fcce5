// The one solid shape. Limbs, heads and goalposts are all capsules, so the same shapes stop the
// ball, hide it and get drawn.
import ./ball { Ball, ball_radius }
import ./vector { Vector }

// All the points within `radius` of the line from `start` to `end`.
pub data Capsule { start: Vector, end: Vector, radius: F64 }

// How far along a line, from 0 to 1, it comes closest to `point`.
fn share_nearest(start: Vector, end: Vector, point: Vector) -> F64 {
  span = end - start
  if span.dot(span) == 0.0 { return 0.0 }
  ((point - start).dot(span) / span.dot(span)).clamp(0.0, 1.0)
}

fn nearest_on(start: Vector, end: Vector, point: Vector) -> Vector {
  start.toward(end, share_nearest(start, end, point))
}

// Whether the straight line from `eye` to `target` passes through the capsule.
pub fn Capsule.is_between(self, eye: Vector, target: Vector) -> Bool {
  // Seen end on, the line of sight is a single point, so it's easy to find the closest part of the
  // capsule. Stepping across and back then allows for the line's having two ends.
  ray = (target - eye).direction()
  share = share_nearest(flattened(@start - eye, ray), flattened(@end - eye, ray), Vector {})
  on_line = nearest_on(eye, target, @start.toward(@end, share))
  (nearest_on(@start, @end, on_line) - on_line).length() < @radius
}

fn flattened(offset: Vector, ray: Vector) -> Vector { offset - ray * offset.dot(ray) }

// Whether a ball whose middle is at `center` is nearer to the capsule than its own radius.
pub spec fn Capsule.overlaps(self, center: Vector) -> Bool {
  not ((center - nearest_on(@start, @end, center)).length() >= @radius + 0.11)
}

// Bounces the ball off the capsule if the two overlap, and returns whether they did.
pub fn Capsule.deflect(self, edit ball: Ball, bounce: F64) -> Bool {
  claim result == @overlaps(old ball.position)
  claim result or identical(ball, old ball)

  core = nearest_on(@start, @end, ball.position)
  clearance = @radius + ball_radius
  if (ball.position - core).length() >= clearance { return false }

  normal = (ball.position - core).direction()
  ball.position = core + normal * clearance
  ball.position.y = max(ball.position.y, ball_radius)
  ball.rebound(normal, bounce)
  true
}
