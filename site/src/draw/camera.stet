// Perspective. A camera turns but never tilts, so upright things stay upright. To look up or down,
// it slides its horizon.
import ../rules/spots { Spot }
import ../rules/vector { Vector }

// Anything closer than this is cut away.
const nearest_depth = 0.3

pub data Size2 { width: F64, height: F64 }

// A point on a canvas, in CSS pixels. `scale` is how many of them a meter takes up there.
pub data Pixel { x: F64, y: F64, scale: F64 = 1.0 }

pub fn Pixel.moved(self, right: F64, down: F64) -> Pixel {
  Pixel { ..self, x: @x + right, y: @y + down }
}

// `forward` is a level direction, and `focal` is the scale of something a meter away.
pub data Camera { position: Vector, forward: Vector, focal: F64, center_x: F64, horizon: F64 }

// High up behind the ball, so that the goal shows over the wall.
pub fn Camera.behind_ball(spot: Spot, size: Size2) -> Camera {
  ball = spot.ball().at_height(0.0)
  forward = (-ball).direction()
  (back, height) = (13.0, 3.9)
  goal_depth = ball.length() + back

  // The picture has to hold the ball, and every point that can be aimed at.
  (above, below) = ((5.6 - height) / goal_depth, height / back)
  focal = min(size.height * 0.88 / (above + below), size.width * goal_depth / 17.5)
  Camera {
    position: (ball - forward * back).at_height(height),
    forward,
    focal,
    center_x: size.width / 2.0,
    horizon: size.height * 0.89 - below * focal,
  }
}

// From the keeper's eye, turned toward `gaze`. It zooms out as that comes closer.
pub fn Camera.through_eye(eye: Vector, gaze: Vector, size: Size2) -> Camera {
  // She doesn't turn right round to follow a ball that's going past her.
  offset = Vector { ..(gaze - eye), z: max(gaze.z - eye.z, 3.0) }
  distance = offset.at_height(0.0).length()
  focal = min(size.height * 2.3, size.width * 1.7) * min(0.3 + distance / 18.0, 1.0)
  Camera {
    position: eye,
    forward: offset.at_height(0.0).direction(),
    focal,
    center_x: size.width / 2.0,
    horizon: max(size.height * 0.42, size.height * 0.25 + focal * offset.y / distance),
  }
}

pub fn Camera.depth_of(self, point: Vector) -> F64 { (point - @position).dot(@forward) }

// It's none for a point that's behind the camera.
pub fn Camera.project(self, point: Vector) -> Pixel? {
  if @depth_of(point) < nearest_depth { none } else { @place(point) }
}

fn Camera.place(self, point: Vector) -> Pixel {
  offset = point - @position
  scale = @focal / offset.dot(@forward)
  across = offset.z * @forward.x - offset.x * @forward.z
  Pixel { x: @center_x + across * scale, y: @horizon - offset.y * scale, scale }
}

// The part of a polygon that's in front of the camera.
pub fn Camera.outline(self, corners: [Vector]) -> List<Pixel> {
  var pixels = List<Pixel>()
  for i, corner in corners {
    next = corners[(i + 1) % corners.size]
    (here, there) = (@depth_of(corner) - nearest_depth, @depth_of(next) - nearest_depth)
    if here >= 0.0 { pixels.push(@place(corner)) }
    if (here >= 0.0) != (there >= 0.0) {
      pixels.push(@place(corner.toward(next, here / (here - there))))
    }
  }

  pixels
}

fn Camera.ray_through(self, x: F64, y: F64) -> Vector {
  (@forward + @forward.rightward() * ((x - @center_x) / @focal)).at_height((@horizon - y) / @focal)
}

// The point that shows at a pixel, on the upright plane that's `z` meters from the goal line.
pub fn Camera.point_at(self, x: F64, y: F64, z: F64) -> Vector {
  ray = @ray_through(x, y)
  @position + ray * ((z - @position.z) / min(ray.z, -0.05))
}
