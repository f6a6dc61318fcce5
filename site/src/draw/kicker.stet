// The player who takes the kick. He's only for show, since he's always behind the ball.
import math { pi }
import ../rules/body { Body, Pose }
import ../rules/spots { Spot }
import ../rules/vector { Vector, up }

pub const run_up_seconds = 0.55
const swing_seconds = 0.16

// `time` is in seconds from the strike, so it's negative during the run-up.
pub fn kicker_at(spot: Spot, time: F64) -> Body {
  ball = spot.ball().at_height(0.0)
  facing = (-ball).direction()
  right = facing.rightward()
  run = (1.0 + (time + swing_seconds / 2.0) / (run_up_seconds - swing_seconds / 2.0)).clamp(
    0.0,
    1.0,
  )
  ground = (ball - right * 1.7 - facing * 0.7).toward(ball - right * 0.3 - facing * 0.15, run)

  // The swing rises to 1 as the boot meets the ball, and then falls away.
  swing = (-(time / swing_seconds).powi(2)).exp()
  stride = (facing + right * 0.6) * (0.35 * (run * 2.0 * pi).sin())
  left_foot = ground - right * 0.15 + stride + up * (0.06 + 0.3 * max(stride.dot(facing), 0.0))
  right_foot = ground + right * 0.15 - stride + up * (0.06 + 0.3 * max(-stride.dot(facing), 0.0))
  boot = spot.ball() + facing * (time * 4.0 - 0.2) + up * (time.abs() * 3.5)
  hands = ground + up * (0.85 + swing * 0.45)
  spread = right * (0.3 + swing * 0.4) + stride * 0.6
  pose = Pose {
    hips: ground + up * (0.94 - swing * 0.06),
    spine: (up - right * (swing * 0.25)).direction(),
    facing,
    hands: (hands - spread, hands + spread - up * (swing * 0.4)),
    feet: (left_foot, right_foot.toward(boot, swing)),
  }

  Body(:teammate, pose)
}
