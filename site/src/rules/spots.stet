// The free kicks on offer, and where everyone stands for each.
import ./ball { ball_radius }
import ./referee { goal_half_width }
import ./vector { Vector }

const wall_distance = 9.15
const shoulder_to_shoulder = 0.52

// Two defenders hold this line, so the teammate would be offside beyond it.
pub const offside_line = 700
pub const widest_place = 2000

// The teammate keeps this far in front of the ball, to leave room for the kick.
const room_to_kick = 200

// Law 13 keeps an attacker a meter from the wall. This is measured between the players' middles.
const least_gap = 150

// A point on the grass, in centimeters.
pub type Coordinate = Int where -5000 <= it <= 5000
pub data Place { x: Coordinate, z: Coordinate }

// Where on her line the keeper waits, in centimeters from the middle, with right positive.
pub const widest_mark = 250
pub type Mark = Int where -widest_mark <= it <= widest_mark

pub table Spot | title: Str      | x: Coordinate | z: Coordinate | wall_size: Int | usual_mark: Mark {
  arc          | "Edge of the D" | -300          | 2100          | 3              | 50
  right        | "Inside right"  | 700           | 2200          | 4              | -100
  center       | "Dead center"   | 0             | 2500          | 3              | 70
  channel      | "Left channel"  | -1300         | 1900          | 3              | 40
  close        | "Too close"     | 200           | 1800          | 5              | -130
  far          | "Thirty meters" | -500          | 2960          | 2              | 10
}

pub fn Place.point(self) -> Vector { Vector { x: F64(@x) / 100.0, z: F64(@z) / 100.0 } }

pub fn x_of(mark: Mark) -> F64 { F64(mark) / 100.0 }

pub fn Place.under(point: Vector) -> Place {
  Place {
    x: (point.x * 100.0).round().to_int_clamped(-5000, 5000),
    z: (point.z * 100.0).round().to_int_clamped(-5000, 5000),
  }
}

pub fn Spot.ball(self) -> Vector { Place { x: @x, z: @z }.point().at_height(ball_radius) }

// The wall guards the near post, which is on this side of the goal: -1 for left and 1 for right.
fn Spot.near_side(self) -> F64 {
  if @x > 0 { 1.0 } else { -1.0 }
}

// The wall's first player stands in line with the near post, and the rest are inside him.
pub fn Spot.wall(self) -> List<Place> {
  ball = @ball().at_height(0.0)
  to_post = (Vector { x: @near_side() * (goal_half_width + 0.2) } - ball).direction()
  step = to_post.rightward() * (-@near_side() * shoulder_to_shoulder)
  List.filled_by(@wall_size, i => Place.under(ball + to_post * wall_distance + step * F64(i)))
}

// The two who hold the offside line, out on the far side.
pub fn Spot.line_holders(self) -> List<Place> {
  side = if @x > 0 { -1 } else { 1 }
  [Place { x: side * 750, z: offside_line }, Place { x: side * 1050, z: offside_line }]
}

fn are_apart(a: Place, b: Place) -> Bool {
  (across, along) = (Int(a.x) - b.x, Int(a.z) - b.z)
  across * across + along * along >= least_gap * least_gap
}

pub fn Spot.allows(self, screen: Place) -> Bool {
  // He's onside, 2 m ahead of the ball, within 20 m of the middle, and 1.5 m from the middle of
  // every defender.
  claim result
    == (700 <= screen.z <= @z - 200
      and screen.x.abs() <= 2000
      and every defender in @wall() + @line_holders() {
        (across, along) = (Int(defender.x) - screen.x, Int(defender.z) - screen.z)
        across * across + along * along >= 150 * 150
      })

  offside_line <= screen.z <= @z - room_to_kick
    and -widest_place <= screen.x <= widest_place
    and (@wall() + @line_holders()).all(defender => are_apart(defender, screen))
}

// Where the teammate waits until he's placed, off to one side and in nobody's way.
pub fn Spot.waiting_place(self) -> Place {
  Place { x: if @x > 0 { -250 } else { 250 }, z: offside_line + 150 }
}

// The allowed place that's nearest to `wanted`, going up or down the pitch to get clear of a
// defender.
pub fn Spot.nearest_allowed(self, wanted: Place) -> Place? {
  claim if result is some(place) { @allows(place) }

  x = wanted.x.clamp(-widest_place, widest_place)
  z = wanted.z.clamp(offside_line, @z - room_to_kick)
  for distance in 0..=400 by 5 {
    for place in [Place { x, z: z + distance }, Place { x, z: z - distance }] {
      if @allows(place) { return place }
    }
  }

  none
}

// Takes a step across the pitch or along it. The step is stretched to get past any defenders, and
// cut short at a boundary. It's none if he's allowed nowhere further that way.
pub fn Spot.step_from(self, start: Place, across: Int, along: Int) -> Place? {
  claim if result is some(place) { @allows(place) }

  var furthest: Place? = none
  for distance in 1..=2 * widest_place {
    x = Coordinate.of(start.x + across.clamp(-1, 1) * distance) else break
    z = Coordinate.of(start.z + along.clamp(-1, 1) * distance) else break
    if not @allows(Place { x, z }) { continue }
    furthest = Place { x, z }
    if distance >= max(across.abs(), along.abs()) { break }
  }

  furthest
}
