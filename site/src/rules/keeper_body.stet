// The keeper's body, as she stands, dives and lands.
import ./ball { Ball, seconds }
import ./body { Body, Pose }
import ./keeper { Dive, Keeper, keeper_z, ready_hands_height }
import ./vector { Vector, up }

const upfield = Vector { z: 1.0 }
const ready_hips_height = 0.8
const lying_hips_height = 0.2
const hips_to_hands = 1.0
const hang_seconds = 0.08
const fall_seconds = 0.4

// Her pose, boiled down to what changes. `lean` is in radians from upright, toward positive x.
data Shape { hips: Vector, lean: F64, hands: Vector, hand_gap: F64 }

pub fn pose_of(keeper: Keeper, tick: Int) -> Pose {
  ready = ready_at(keeper.x)
  dive = keeper.dive else return ready.pose(keeper.x)
  elapsed = seconds(tick - dive.tick)
  stretched = stretched_for(dive, keeper.x)
  shape = if elapsed < dive.duration {
    ready.toward(stretched, (max(elapsed, 0.0) / dive.duration).pow(1.5))
  } else {
    falling = ((elapsed - dive.duration - hang_seconds) / fall_seconds).clamp(0.0, 1.0)
    stretched.toward(landed_from(stretched), falling * falling)
  }

  shape.pose(keeper.x)
}

pub fn eye_of(keeper: Keeper, tick: Int) -> Vector { pose_of(keeper, tick).head() }
pub fn body_of(keeper: Keeper, tick: Int) -> Body { Body(:keeper, pose_of(keeper, tick)) }

// Any touch of hers is enough to push the ball away from the goal.
pub fn parry(body: Body, edit ball: Ball) -> Bool {
  incoming = ball.velocity
  if not body.deflect(edit ball) { return false }
  if incoming.z < 0.0 {
    ball.velocity = Vector { x: incoming.x * 0.3, y: 2.0, z: 1.5 - incoming.z * 0.2 }
  }

  true
}

fn ready_at(x: F64) -> Shape {
  Shape {
    hips: Vector { x, y: ready_hips_height, z: keeper_z },
    lean: 0.0,
    hands: Vector { x, y: ready_hands_height, z: keeper_z + 0.1 },
    hand_gap: 0.48,
  }
}

// She stays on her feet for a ball that's near, and lies out flat for one that's far.
fn stretched_for(dive: Dive, from_x: F64) -> Shape {
  across = dive.hands.x - from_x
  lean = across.atan2(max(dive.hands.y - 0.5, 0.0)) * min(across.abs() / 1.1, 1.0)
  hips = dive.hands - spine_at(lean) * hips_to_hands
  lowest = lying_hips_height + 0.2 * lean.cos()
  Shape { hips: hips.at_height(max(hips.y, lowest)), lean, hands: dive.hands, hand_gap: 0.09 }
}

fn landed_from(stretched: Shape) -> Shape {
  if stretched.lean.abs() < 0.6 { return ready_at(stretched.hips.x) }
  side = stretched.lean.sign()
  hips = stretched.hips.at_height(lying_hips_height) + Vector { x: side * 0.2 }
  Shape { hips, lean: side * 1.5, hands: hips + Vector { x: side * 0.9 }, hand_gap: 0.1 }
}

fn spine_at(lean: F64) -> Vector { Vector { x: lean.sin(), y: lean.cos() } }

fn Shape.toward(self, other: Shape, share: F64) -> Shape {
  Shape {
    hips: @hips.toward(other.hips, share),
    lean: @lean + (other.lean - @lean) * share,
    hands: @hands.toward(other.hands, share),
    hand_gap: @hand_gap + (other.hand_gap - @hand_gap) * share,
  }
}

// Her feet trail toward where she took off, and never go through the grass.
fn Shape.pose(self, from_x: F64) -> Pose {
  spine = spine_at(@lean)
  right = upfield.cross(spine)
  take_off = Vector { x: from_x, z: keeper_z }
  ankles = @hips + ((take_off - @hips).direction() - spine * 2.0).direction() * 0.82
  stance = right * (0.14 + 0.16 * @lean.cos())
  Pose {
    hips: @hips,
    spine,
    facing: upfield,
    hands: (@hands - right * @hand_gap, @hands + right * @hand_gap),
    feet: (above_grass(ankles - stance), above_grass(ankles + stance)),
  }
}

fn above_grass(foot: Vector) -> Vector { foot + up * max(0.06 - foot.y, 0.0) }
