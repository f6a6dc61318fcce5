// The free kick from above, with the shadows that the players cast in the keeper's sight.
import ../rules/film { Frame }
import ../rules/goal { net_depth }
import ../rules/keeper { keeper_z }
import ../rules/kick { Shot }
import ../rules/referee { goal_half_width }
import ../rules/sight { sight_of }
import ../rules/spots { Place, Spot, offside_line, x_of }
import ../rules/vector { Vector }
import ./brush {
  Brush, Feature, defender_color, keeper_color, night_color, player_color, sight_color,
}
import ./camera { Pixel, Size2 }
import ./stadium { markings }

const half_shoulders = 0.28

// How many pixels above the offside line each label's middle is. The hint just clears "offside".
const offside_label_rise = 8.0
const hint_rise = 26.0

// Below the teammate, the hint is tried at this many places, this many pixels apart. That's close
// enough to find a gap between the players, and goes on past the foot of a phone's plan.
const hint_tries = 30
const hint_step = 4.0

// The pixel in the middle of the goal line.
pub data Plan { origin: Pixel }

pub fn Plan.new(spot: Spot, size: Size2) -> Plan {
  ball = spot.ball()
  scale = min(size.height / (ball.z + 3.5), size.width / (ball.x.abs() + 14.0))
  Plan { origin: Pixel { x: size.width / 2.0 - ball.x / 2.0 * scale, y: 2.2 * scale, scale } }
}

pub fn Plan.pixel(self, point: Vector) -> Pixel {
  @origin.moved(point.x * @origin.scale, point.z * @origin.scale)
}

pub fn Plan.place_at(self, x: F64, y: F64) -> Place {
  Place.under(Vector { x: x - @origin.x, z: y - @origin.y } / @origin.scale)
}

// `eye` is where the keeper is, and `path` is the ball's flight so far.
pub fn draw_plan(brush: Brush, shot: Shot, eye: Vector, path: [Frame]) {
  plan = Plan(shot.spot, brush.size)
  defenders = shot.spot.wall() + shot.spot.line_holders()
  draw_field(brush, plan)
  for place in defenders {
    shade_hidden_area(brush, plan, eye, place, "rgb(20 12 50 / 0.42)")
  }

  shade_hidden_area(brush, plan, eye, shot.screen, "rgb(120 90 230 / 0.6)")

  for place in defenders {
    draw_counter(brush, plan.pixel(place.point()), 3.2, defender_color)
  }

  if shot.mark() != shot.spot.usual_mark {
    usual = Vector { x: x_of(shot.spot.usual_mark), z: keeper_z }
    brush.disc(plan.pixel(usual), 4.5, "{keeper_color}66")
  }

  draw_counter(brush, plan.pixel(eye), 4.5, keeper_color)
  draw_counter(brush, plan.pixel(shot.screen.point()), 5.0, player_color)
  for tick in 1..path.size {
    ends = [plan.pixel(path[tick - 1].ball), plan.pixel(path[tick].ball)]
    brush.line(ends, sight_color(sight_of(path[tick])), 2.5)
  }

  draw_counter(brush, plan.pixel(shot.spot.ball()), 3.0, "#ffffff")
}

// The plan on which the teammate is placed.
pub fn draw_placing(brush: Brush, shot: Shot, preview: [Frame]) {
  eye = Vector { x: x_of(shot.mark()), z: keeper_z }
  draw_plan(brush, shot, eye, preview)
  plan = Plan(shot.spot, brush.size)
  line = plan.pixel(Place { x: 0, z: offside_line }.point())
  brush.dashed_line(
    [Pixel { ..line, x: 0.0 }, Pixel { ..line, x: brush.size.width }],
    "#ff9d9f",
    1.0,
  )
  her = Feature { at: plan.pixel(eye), radius: 5.5 }
  ends = [0.0, brush.size.width].map(x => Pixel { x, y: line.y - offside_label_rise })
  brush.label_at_best("offside", ends, [her], "#ff9d9f", height: 10.0)
  brush.ring(plan.pixel(shot.screen.point()), 10.0, player_color, 1.5)
  if shot.screen == shot.spot.waiting_place() { draw_hint(brush, plan, shot, her, line.y) }
}

// The hint goes between her and the offside line. A small plan has no room there, so it goes below
// him on two lines, or is cut down to fit a corner.
fn draw_hint(brush: Brush, plan: Plan, shot: Shot, her: Feature, offside_y: F64) {
  // Each radius takes in what's drawn there: his ring, or a counter with its dark edge.
  him = Feature { at: plan.pixel(shot.screen.point()), radius: 10.0 }
  others = (shot.spot.wall().map(place => place.point()) + [shot.spot.ball()]).map(
    point => Feature { at: plan.pixel(point), radius: 4.0 }
  )
  features = others + [her, him]
  (one_line, two_lines) = ("drag him into her sight line", "drag him into\nher sight line")
  above = Pixel { ..him.at, y: offside_y - hint_rise }
  if brush.label_if_room(one_line, [above], features, player_color, height: 11.0) { return }

  edge = if shot.screen.x > 0 { brush.size.width } else { 0.0 }
  below = List.filled_by(hint_tries, i => Pixel { x: edge, y: him.at.y + F64(i) * hint_step })
  if brush.label_if_room(two_lines, below, features, player_color, height: 10.0) { return }

  brush.label("drag him", Pixel { x: edge, y: brush.size.height }, player_color, height: 9.0)
}

fn draw_field(brush: Brush, plan: Plan) {
  brush.wash("#1a5f36", "#17532f")
  for marking in markings {
    brush.line(marking.map(point => plan.pixel(point)), "rgb(255 255 255 / 0.35)", 1.0)
  }

  (post, back) = (Vector { x: goal_half_width }, Vector { z: -net_depth })
  net = [-post, back - post, back + post, post].map(point => plan.pixel(point))
  brush.fill(net, "rgb(255 255 255 / 0.2)")
  brush.line(net, "#ffffff", 1.5)
}

fn shade_hidden_area(brush: Brush, plan: Plan, eye: Vector, player: Place, color: Str) {
  from = eye.at_height(0.0)
  edge = (player.point() - from).rightward() * half_shoulders
  (left, right) = (player.point() - edge, player.point() + edge)
  corners = [left, right, from.toward(right, 12.0), from.toward(left, 12.0)]
  brush.fill(corners.map(point => plan.pixel(point)), color)
}

fn draw_counter(brush: Brush, at: Pixel, radius: F64, color: Str) {
  brush.disc(at, radius + 1.0, night_color)
  brush.disc(at, radius, color)
}
