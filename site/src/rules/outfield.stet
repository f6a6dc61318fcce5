// The outfield players who stand between the ball and the keeper.
import ./ball { seconds }
import ./body { Body, Pose }
import ./referee { Obstacle }
import ./spots { Place, Spot }
import ./vector { Vector, up }

const jump_height = 0.34
const jump_start = 0.12
const jump_seconds = 0.54

// How much taller than average each player in the wall is, so that its top is uneven.
const extra_heights = [0.05, -0.02, 0.03, -0.04, 0.01]

pub type Outfield { ball: Vector, wall: List<Place>, standing: List<Body> }

// Whether a body has this role, and has its hips over this place.
spec fn stands_at(body: Body, role: Obstacle, place: Place) -> Bool {
  body.role == role
    and (body.pose.hips.x * 100.0 - F64(place.x)).abs() <= 0.1
    and (body.pose.hips.z * 100.0 - F64(place.z)).abs() <= 0.1
}

// At every tick, the spot's defenders are in their places, the teammate is where he was put, and
// there's nobody else.
pub proof fn has_just_its_players(spot: Spot, screen: Place?, tick: Size) {
  spec bodies = Outfield(spot, screen).at(tick)
  spec wall_start = if screen is none { 2 } else { 3 }

  claim bodies.size == wall_start + spot.wall().size
  claim every i, place in spot.line_holders() { stands_at(bodies[i], :defender, place) }
  claim if screen is some(place) { stands_at(bodies[2], :teammate, place) }
  claim every i, place in spot.wall() { stands_at(bodies[wall_start + i], :defender, place) }
}

pub fn Outfield.new(spot: Spot, screen: Place?) -> Outfield {
  ball = spot.ball()
  var standing = spot.line_holders().map(place => at_ease(:defender, place, ball))
  if screen is some(place) { standing.push(screening(place, ball)) }
  Outfield { ball, wall: spot.wall(), standing }
}

// Everyone as they are this long after the kick. The wall jumps, and the rest stand still.
pub fn Outfield.at(self, tick: Int) -> List<Body> {
  progress = ((seconds(tick) - jump_start) / jump_seconds).clamp(0.0, 1.0)
  lift = jump_height * 4.0 * progress * (1.0 - progress)
  var bodies = @standing
  for i, place in @wall { bodies.push(in_wall(place, @ball, lift, extra_heights[i])) }
  bodies
}

// An upright player who faces the ball. `hand` is where his right hand is, in meters to his right,
// up and in front, and his left mirrors it.
fn upright(feet: Vector, ball: Vector, hip_height: F64, stance: F64, hand: Vector) -> Pose {
  facing = (ball - feet).at_height(0.0).direction()
  right = facing.rightward()
  between_hands = feet + up * hand.y + facing * hand.z
  ankles = feet + up * 0.06
  Pose {
    hips: feet + up * hip_height,
    spine: up,
    facing,
    hands: (between_hands - right * hand.x, between_hands + right * hand.x),
    feet: (ankles - right * stance, ankles + right * stance),
  }
}

fn in_wall(place: Place, ball: Vector, lift: F64, extra_height: F64) -> Body {
  proved require lift.abs() <= 2.0 and extra_height.abs() <= 1.0

  claim stands_at(result, :defender, place)

  hand = Vector { x: 0.04, y: 0.92, z: 0.16 }
  Body(:defender, upright(place.point() + up * lift, ball, 0.96 + extra_height, 0.11, hand))
}

fn at_ease(role: Obstacle, place: Place, ball: Vector) -> Body {
  claim stands_at(result, role, place)

  Body(role, upright(place.point(), ball, 0.94, 0.2, Vector { x: 0.3, y: 0.85 }))
}

// The teammate is the tallest on the pitch, and he makes himself wide with his hands on his hips.
fn screening(place: Place, ball: Vector) -> Body {
  claim stands_at(result, :teammate, place)

  Body(:teammate, upright(place.point(), ball, 1.1, 0.13, Vector { x: 0.2, y: 1.12 }))
}

// The ball is in the keeper's line of sight when it's in front of her, and nobody is in the way of
// its middle.
pub fn is_in_sight(eye: Vector, ball: Vector, bodies: [Body]) -> Bool {
  claim result == (ball.z > eye.z and every body in bodies { not body.hides(eye, ball) })

  ball.z > eye.z and not bodies.any(body => body.hides(eye, ball))
}
