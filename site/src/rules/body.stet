// A footballer's body, built from capsules.
import ./ball { Ball }
import ./capsule { Capsule }
import ./referee { Obstacle }
import ./vector { Vector }

pub const shoulder_rise = 0.48  // How far up the spine the shoulders are from the hips.
const arm_length = 0.62
const leg_length = 0.9

pub type Part = boot | sock | thigh | shorts | shirt | sleeve | forearm | hand | head
pub data Limb { part: Part, shape: Capsule }

// `spine` and `facing` are directions. The hands and the feet are each given left first.
pub data Pose {
  hips: Vector,
  spine: Vector,
  facing: Vector,
  hands: (Vector, Vector),
  feet: (Vector, Vector),
}

pub data Body { role: Obstacle, pose: Pose, limbs: List<Limb> }

pub fn Pose.head(self) -> Vector { @hips + @spine * 0.74 }

pub fn Body.new(role: Obstacle, pose: Pose) -> Body {
  right = pose.facing.cross(pose.spine).direction()
  hand_radius = if role == :keeper { 0.09 } else { 0.05 }
  var limbs = leg(pose, -right, pose.feet.0) + leg(pose, right, pose.feet.1)
  for side in [-right, right] {
    waist = pose.hips + pose.spine * 0.14 + side * 0.04
    limbs.push(limb(:shirt, waist, pose.hips + pose.spine * 0.45 + side * 0.075, 0.14))
  }

  limbs.push(limb(:head, pose.head() - pose.spine * 0.04, pose.head(), 0.11))
  limbs.append(arm(pose, -right, pose.hands.0, hand_radius))
  limbs.append(arm(pose, right, pose.hands.1, hand_radius))
  Body { role, pose, limbs }
}

fn limb(part: Part, start: Vector, end: Vector, radius: F64) -> Limb {
  Limb { part, shape: Capsule { start, end, radius } }
}

fn leg(pose: Pose, outward: Vector, foot: Vector) -> List<Limb> {
  hip = pose.hips + outward * 0.085
  knee = joint(hip, foot, leg_length, pose.facing + outward * 0.4)
  [
    limb(:thigh, hip, knee, 0.08),
    limb(:sock, knee.toward(foot, 0.15), foot, 0.065),
    limb(:boot, foot, foot + pose.facing * 0.13 + outward * 0.03, 0.055),
    limb(:shorts, hip, hip.toward(knee, 0.5), 0.105),
  ]
}

// A hand that's asked to go further than the arm reaches stops short.
fn arm(pose: Pose, outward: Vector, reach_for: Vector, hand_radius: F64) -> List<Limb> {
  shoulder = pose.hips + pose.spine * shoulder_rise + outward * 0.19
  stretch = reach_for - shoulder
  hand = shoulder + stretch.direction() * min(stretch.length(), arm_length)
  elbow = joint(shoulder, hand, arm_length, outward - pose.spine * 0.5)
  [
    limb(:forearm, elbow, hand, 0.048),
    limb(:sleeve, shoulder, elbow, 0.062),
    limb(:hand, hand, hand, hand_radius),
  ]
}

// Where a knee or an elbow goes. It sticks out toward `bend` by as much as the limb has to spare.
fn joint(root: Vector, tip: Vector, length: F64, bend: Vector) -> Vector {
  spare = max(length * length - (tip - root).dot(tip - root), 0.0).sqrt()
  root.toward(tip, 0.5) + bend.direction() * (spare * 0.4)
}

// No limb leaves this, so most bodies can be ruled out without looking at their limbs.
fn Body.bounds(self) -> Capsule { Capsule { start: @pose.hips, end: @pose.hips, radius: 1.4 } }

pub fn Body.hides(self, eye: Vector, ball: Vector) -> Bool {
  @bounds().is_between(eye, ball) and @limbs.any(limb => limb.shape.is_between(eye, ball))
}

pub spec fn Body.overlaps(self, center: Vector) -> Bool {
  any limb in @limbs { limb.shape.overlaps(center) }
}

// Bounces the ball off the first limb that it overlaps, and returns whether there was one.
pub fn Body.deflect(self, edit ball: Ball) -> Bool {
  claim result == @overlaps(old ball.position)
  claim result or identical(ball, old ball)

  for limb in @limbs {
    if limb.shape.deflect(edit ball, 0.25) { return true }
  }

  false
}
