// How a ball moves through the air and over the grass.
import ./vector { Vector }

pub const ball_radius = 0.11

// A kick is played out in ticks, which are short enough that the ball can't jump over a goalpost.
pub const tick_seconds = 1.0 / 240.0

const gravity = 9.81
const drag = 0.012     // The air slows the ball by this times the square of its speed.
const magnus = 0.0036  // Spin pushes the ball sideways by this times its spin and its speed.
const grass_bounce = 0.55
const grass_grip = 0.86
const rolling_loss = 0.9  // The share of its speed that a rolling ball loses in a second.

// The spin is an axis whose length is in radians a second.
pub data Ball { position: Vector, velocity: Vector = Vector {}, spin: Vector = Vector {} }

// Whether a ball with its middle here isn't sunk into the ground.
pub spec fn is_above_grass(center: Vector) -> Bool { not (center.y < 0.11) }

pub fn seconds(ticks: Int) -> F64 { F64(ticks) * tick_seconds }

// What gravity and drag do to any ball, whatever its spin.
pub fn natural_acceleration(velocity: Vector) -> Vector {
  Vector { y: -gravity } - velocity * (drag * velocity.length())
}

pub fn Ball.fly(edit self) { @drift(@spin.cross(@velocity) * magnus, tick_seconds) }

// Moves the ball on by `time`, with `swerve` standing for all that its spin does.
pub fn Ball.drift(edit self, swerve: Vector, time: F64) {
  change = (natural_acceleration(@velocity) + swerve) * time
  @position += (@velocity + change / 2.0) * time
  @velocity += change
  if @position.y < ball_radius { @meet_grass(time) }
}

fn Ball.meet_grass(edit self, time: F64) {
  @position.y = ball_radius
  if @velocity.y < -0.8 {
    @velocity = (@velocity * grass_grip).at_height(-@velocity.y * grass_bounce)
    @spin = @spin * 0.5
  } else {
    @velocity = (@velocity * (1.0 - rolling_loss * time)).at_height(0.0)
    @spin = @spin * (1.0 - 4.0 * time)
  }
}

// Turns the ball back from a surface that faces along `normal`. A hard surface has a `bounce`
// near 1.
pub fn Ball.rebound(edit self, normal: Vector, bounce: F64) {
  closing = normal * min(@velocity.dot(normal), 0.0)
  @velocity = (@velocity - closing) * (0.4 + bounce * 0.6) - closing * bounce
  @spin = @spin * 0.3
}
