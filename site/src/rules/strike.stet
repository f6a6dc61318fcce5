// What the kicker chooses, and how it sends the ball off.
import ./ball { Ball, ball_radius, natural_acceleration, tick_seconds }
import ./vector { Vector, up }

pub const widest_aim = 800
pub const highest_aim = 500
pub const least_power = 60
pub const most_power = 120

const most_spin = 68.0  // In radians a second, for a strike on the very edge.
const edge_speed_loss = 0.12
const steepest_climb = 0.7

// Where the ball would reach the goal line if it had no spin, in centimeters from the middle of it.
pub data Aim { x: Int, y: Int } where -widest_aim <= x <= widest_aim and 0 <= y <= highest_aim

// The ball's speed off a clean strike, in kilometers an hour.
pub type Power = Int where least_power <= it <= most_power

// Where the boot meets the ball, in hundredths of the way from its middle to its edge.
pub type Offset = Int where -100 <= it <= 100

pub data Contact { right: Offset = 0, above: Offset = 0 }
  where right * right + above * above <= 10_000

pub data Strike { aim: Aim, power: Power, contact: Contact = Contact {} }

pub fn Aim.nearest(x: Int, y: Int) -> Aim {
  Aim { x: x.clamp(-widest_aim, widest_aim), y: y.clamp(0, highest_aim) }
}

pub fn Aim.point(self) -> Vector {
  Vector { x: F64(@x) / 100.0, y: max(F64(@y) / 100.0, ball_radius) }
}

// A point that's off the ball is drawn in to its edge.
pub fn Contact.nearest(right: F64, above: F64) -> Contact {
  scale = 100.0 / max(right.hypot(above), 100.0)
  Contact {
    right: (right * scale).to_int_clamped(-100, 100),
    above: (above * scale).to_int_clamped(-100, 100),
  }
}

// The ball as it leaves the boot. Striking off center trades some speed for spin.
pub fn Strike.launch(self, from: Vector) -> Ball {
  (right, above) = (F64(@contact.right) / 100.0, F64(@contact.above) / 100.0)
  speed = F64(@power) / 3.6 * (1.0 - edge_speed_loss * (right * right + above * above))
  heading = heading_to(@aim.point(), from, speed)
  lever = heading.rightward() * right + up * above
  Ball { position: from, velocity: heading * speed, spin: lever.cross(heading) * most_spin }
}

// Finds by halving how steeply a ball without spin has to climb to pass through the target.
fn heading_to(target: Vector, from: Vector, speed: F64) -> Vector {
  level = (target - from).at_height(0.0).direction()
  var low = 0.0, high = steepest_climb
  for _ in 0..14 {
    climb = (low + high) / 2.0
    velocity = level.at_height(climb).direction() * speed
    if height_at_line(from, velocity) < target.y { low = climb } else { high = climb }
  }

  level.at_height(high).direction()
}

// This leaves out the ground, so that a ball that falls short counts as too low and doesn't bounce.
fn height_at_line(from: Vector, launch_velocity: Vector) -> F64 {
  var position = from, velocity = launch_velocity
  while position.z > 0.0 and position.y > -1.0 {
    change = natural_acceleration(velocity) * tick_seconds
    position += (velocity + change / 2.0) * tick_seconds
    velocity += change
  }

  position.y
}
