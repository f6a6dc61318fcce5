// The goal as a solid thing: its posts, its bar, its net and the boards behind it.
import ./ball { Ball, ball_radius }
import ./capsule { Capsule }
import ./referee { goal_half_width, goal_height }
import ./vector { Vector }

pub const post_radius = 0.06
pub const net_depth = 1.8
pub const boards_z = -5.0
pub const boards_height = 0.9

const post_x = goal_half_width + post_radius
const bar_y = goal_height + post_radius
const left_corner = Vector { x: -post_x, y: bar_y, z: post_radius }
const right_corner = Vector { ..left_corner, x: post_x }

pub const woodwork = [
  Capsule { start: left_corner.at_height(0.0), end: left_corner, radius: post_radius },
  Capsule { start: right_corner.at_height(0.0), end: right_corner, radius: post_radius },
  Capsule { start: left_corner, end: right_corner, radius: post_radius },
]

// Whether a point is in the box that the net makes, grown by `margin`.
fn is_in_net(point: Vector, margin: F64) -> Bool {
  point.x.abs() < post_x + margin
    and point.y < bar_y + margin
    and -net_depth - margin < point.z < post_radius
}

// Keeps the ball on whichever side of the net it was, a tick ago, at `before`.
pub fn meet_net(edit ball: Ball, before: Vector) {
  has_come_through_mouth = before.z >= post_radius and is_in_net(ball.position, 0.0)
  if has_come_through_mouth or is_in_net(before, 0.0) {
    if ball.position.z < post_radius { hold_inside(edit ball) }
  } else if before.z < post_radius and is_in_net(ball.position, ball_radius) {
    ball.position = Vector { ..before, z: min(before.z, ball.position.z) }
    ball.velocity = Vector { x: before.x.sign(), y: 1.0, z: min(ball.velocity.z * 0.4, -1.0) }
  }

  if ball.position.z < boards_z + ball_radius <= before.z and ball.position.y < boards_height {
    ball.position.z = before.z
    ball.rebound(Vector { z: 1.0 }, 0.15)
  }
}

// The net hangs from the inside of the frame, so it holds the whole ball within that.
fn hold_inside(edit ball: Ball) {
  slack = ball_radius + 0.001
  held = Vector {
    x: ball.position.x.clamp(slack - goal_half_width, goal_half_width - slack),
    y: min(ball.position.y, goal_height - slack),
    z: max(ball.position.z, slack - net_depth),
  }

  if held == ball.position { return }
  ball.rebound((held - ball.position).direction(), 0.05)
  ball.position = held
}
