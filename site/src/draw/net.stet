// The goal's frame and net.
import ../rules/goal { net_depth, post_radius, woodwork }
import ../rules/referee { goal_half_width, goal_height }
import ../rules/vector { Vector }
import ./brush { Brush }
import ./camera { Camera }

const mesh_color = "rgb(255 255 255 / 0.24)"

// The net gives way around a ball that's near the back of it.
pub fn draw_net(brush: Brush, camera: Camera, ball: Vector) {
  (left, right) = (Vector { x: -goal_half_width }, Vector { x: goal_half_width })
  (back, top) = (Vector { z: -net_depth }, Vector { y: goal_height })
  brush.fill(camera.outline([left, right, right + back, left + back]), "rgb(0 0 0 / 0.18)")
  draw_mesh(brush, camera, left + back, right - left, top, ball)
  draw_mesh(brush, camera, left + top, right - left, back, ball)
  draw_mesh(brush, camera, left, back, top, ball)
  draw_mesh(brush, camera, right, back, top, ball)
}

fn draw_mesh(brush: Brush, camera: Camera, corner: Vector, a: Vector, b: Vector, ball: Vector) {
  for (across, along) in [(a, b), (b, a)] {
    count = (across.length() / 0.2).to_int_clamped(1, 50)
    for i in 0..=count {
      start = corner + across * (F64(i) / F64(count))
      cord = List.filled_by(13, j => bulged(start + along * (F64(j) / 12.0), ball))
      brush.line(cord.filter_map(point => camera.project(point)), mesh_color, 0.8)
    }
  }
}

fn bulged(point: Vector, ball: Vector) -> Vector {
  if ball.z > 0.0 { return point }
  offset = point - ball
  point + offset.direction() * (0.3 * (-2.0 * offset.dot(offset)).exp())
}

pub fn draw_woodwork(brush: Brush, camera: Camera) {
  for part in woodwork {
    ends = [part.start, part.end].filter_map(point => camera.project(point))
    if ends.size == 2 {
      brush.line(ends, "#f8fafc", max(ends[0].scale * post_radius * 2.0, 2.0))
    }
  }
}
