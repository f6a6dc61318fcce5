// The ground at night: the stands, the crowd, the boards and the pitch.
import browser
import math { tau }
import ../rules/goal { boards_height, boards_z }
import ../rules/vector { Vector, up }
import ./brush { Brush, night_color }
import ./camera { Camera }

const pitch_length = 105.0
const half_width = 34.0
const surround = 5.0

const row_count = 18
const row_rise = 0.5
const row_depth = 0.8
const seat_width = 0.66

const coat_colors = ["#17223a", "#38202d", "#1a334a", "#212a40", "#47232e", "#2f394f", "#131c32"]
const face_colors = ["#4b403f", "#382e30", "#564a49", "#2e282d"]
const slogans = ["KEEP YOUR EYE ON IT", "MAGNUS & SONS", "NOW YOU SEE IT"]

// The corners of the advertising boards, going round so that each side reads from left to right.
const board_corners = [
  Vector { x: -half_width - surround, z: boards_z },
  Vector { x: half_width + surround, z: boards_z },
  Vector { x: half_width + surround, z: pitch_length + surround },
  Vector { x: -half_width - surround, z: pitch_length + surround },
]

// `cheering` is the number of seconds since a goal was scored, and otherwise 0.
pub fn draw_stadium(brush: Brush, camera: Camera, cheering: F64 = 0.0) {
  brush.wash(night_color, "#16263f")
  draw_grass(brush, camera)
  for i, start in board_corners {
    end = board_corners[(i + 1) % board_corners.size]
    draw_stand(brush, camera, start, end, cheering)
    draw_boards(brush, camera, start, end)
  }

  for marking in markings { draw_marking(brush, camera, marking) }
}

fn draw_grass(brush: Brush, camera: Camera) {
  brush.fill(camera.outline(strip(-12.0, pitch_length + 12.0)), "#1f7a3f")
  for stripe in 0..10 {
    near = F64(stripe) * 11.0
    brush.fill(camera.outline(strip(near, near + 5.5)), "#268a48")
  }
}

fn strip(near: F64, far: F64) -> List<Vector> { box(half_width + 12.0, near, far) }

// Three sides of a box that opens toward the goal line.
fn box(half: F64, near: F64, far: F64) -> List<Vector> {
  [
    Vector { x: -half, z: near },
    Vector { x: -half, z: far },
    Vector { x: half, z: far },
    Vector { x: half, z: near },
  ]
}

fn arc(center_z: F64, radius: F64, half_angle: F64) -> List<Vector> {
  List.filled_by(25, i => {
    angle = half_angle * (F64(i) / 12.0 - 1.0)
    Vector { x: radius * angle.sin(), z: center_z + radius * angle.cos() }
  })
}

// The white lines, each as a list of points to join.
pub const markings: List<List<Vector>> = [
  [Vector { x: -half_width, z: 0.06 }, Vector { x: half_width, z: 0.06 }],
  box(half_width, 0.0, pitch_length / 2.0),
  box(9.16, 0.0, 5.5),
  box(20.16, 0.0, 16.5),
  arc(11.0, 9.15, 0.925),
  arc(11.0, 0.06, tau / 2.0),
  arc(pitch_length / 2.0, 9.15, tau / 2.0),
]

fn draw_marking(brush: Brush, camera: Camera, points: [Vector]) {
  for i in 1..points.size {
    (start, end) = (points[i - 1], points[i])
    edge = (end - start).rightward() * 0.06
    brush.fill(camera.outline([start - edge, start + edge, end + edge, end - edge]), "#d9efdf")
  }
}

fn draw_stand(brush: Brush, camera: Camera, start: Vector, end: Vector, cheering: F64) {
  along = (end - start).direction()
  step_back = -along.rightward() * row_depth + up * row_rise
  front_start = start - along * 12.0 - along.rightward() * 2.0
  front_end = end + along * 12.0 - along.rightward() * 2.0
  top = step_back * F64(row_count + 2)
  terrace = [front_start, front_end, front_end + top, front_start + top]
  brush.fill(camera.outline(terrace), "#0c1424")

  seat_count = ((front_end - front_start).length() / seat_width).to_int_clamped(0, 400)
  for row in reverse 0..row_count {
    row_start = front_start + step_back * F64(row) + up * 0.9
    for seat in 0..seat_count {
      is_aisle = seat % 22 < 2
      place = row_start + along * ((F64(seat) + F64(row % 2) * 0.4) * seat_width)
      if not is_aisle {
        draw_fan(brush, camera, place, scramble(row * 401 + seat), cheering)
      }
    }
  }

  for lamp in 0..=12 {
    draw_floodlight(brush, camera, front_start.toward(front_end, F64(lamp) / 12.0) + top + up * 3.0)
  }
}

// A number that looks random, but is the same in every picture.
fn scramble(n: Int) -> Int { (n * n % 9973 * 7919 + n * 31) % 10_007 }

fn draw_fan(brush: Brush, camera: Camera, seat: Vector, looks: Int, cheering: F64) {
  at = camera.project(seat) else return
  unit = at.scale
  if not (-unit < at.x < brush.size.width + unit and at.y > -unit) or looks % 11 == 0 { return }

  jump = (cheering * (6.0 + F64(looks % 5))).sin().abs() * 0.3
  top = at.y - (jump + F64(looks % 9) * 0.02) * unit
  pen = brush.pen
  pen.fill_style = coat_colors[looks % coat_colors.size]
  if unit < 20.0 {
    pen.fill_rect(at.x - 0.22 * unit, top - 0.3 * unit, 0.44 * unit, 0.6 * unit)
    pen.fill_style = face_colors[looks % face_colors.size]
    pen.fill_rect(at.x - 0.1 * unit, top - 0.52 * unit, 0.2 * unit, 0.22 * unit)
  } else {
    pen.begin_path()
    pen.round_rect(at.x - 0.23 * unit, top - 0.3 * unit, 0.46 * unit, 0.7 * unit, 0.16 * unit)
    pen.fill()
    head = at.moved(0.0, top - at.y - 0.41 * unit)
    brush.disc(head, 0.11 * unit, face_colors[looks % face_colors.size])
  }
}

fn draw_floodlight(brush: Brush, camera: Camera, lamp: Vector) {
  at = camera.project(lamp) else return
  reach = at.scale * 5.0
  glow = brush.pen.create_radial_gradient(at.x, at.y, 0, at.x, at.y, reach)
  glow.add_color_stop(0.08, "#ffffff")
  glow.add_color_stop(0.16, "rgb(190 215 255 / 0.3)")
  glow.add_color_stop(1, "rgb(190 215 255 / 0)")
  brush.pen.fill_style = glow
  brush.pen.fill_rect(at.x - reach, at.y - reach, reach * 2.0, reach * 2.0)
}

fn draw_boards(brush: Brush, camera: Camera, start: Vector, end: Vector) {
  count = 9
  for i in 0..count {
    (left, right) = (start.toward(end, F64(i) / 9.0), start.toward(end, F64(i + 1) / 9.0))
    corners = [left, right, right.at_height(boards_height), left.at_height(boards_height)]
    brush.fill(camera.outline(corners), if i % 2 == 0 { "#12233f" } else { "#173257" })
    draw_slogan(brush, camera, slogans[(i + 2) % slogans.size], left, right)
  }
}

// Slanting the text looks like perspective, as long as the board isn't close.
fn draw_slogan(brush: Brush, camera: Camera, slogan: Str, left: Vector, right: Vector) {
  middle = left.toward(right, 0.5).at_height(boards_height / 2.0)
  at = camera.project(middle) else return
  if camera.depth_of(middle) < 20.0 { return }
  meter_on = camera.project(middle + (right - left).direction()) else return
  (pen, per_meter) = (brush.pen, 40.0)
  pen.save()
  (run, drop) = ((meter_on.x - at.x) / per_meter, (meter_on.y - at.y) / per_meter)
  pen.transform(run, drop, 0, at.scale / per_meter, at.x, at.y)
  pen.font = "italic 800 20px system-ui, sans-serif"
  pen.text_align = :center
  pen.text_baseline = :middle
  pen.fill_style = "#2f5080"
  pen.fill_text(slogan, 0, 1)
  pen.restore()
}
