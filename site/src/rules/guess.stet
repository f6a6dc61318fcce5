// How the keeper turns her glimpses of the ball into a guess. Nothing else goes in: not the
// kicker's aim, not the spin, and not even the moment of the kick.
import ./ball { Ball, natural_acceleration, seconds, tick_seconds }
import ./vector { Vector }

// She judges speed by comparing glimpses that are this many apart, so she needs twice as many.
const stride = 14

// After watching for this many seconds, she has picked up half of the ball's curl.
const half_read_seconds = 0.46

// No spin bends a ball harder than this, so she takes anything more for a bounce.
const most_swerve = 9.0

// She meets the ball this far in front of the line, and a slow one gets there well before it
// crosses.
const meeting_z = 0.3

const imagined_step = 4.0 * tick_seconds
const most_imagined_steps = 240

pub data Glimpse { tick: Size, ball: Vector }

// Where she expects the ball to cross the line, when it will reach her, and how far out she fears
// she may be.
pub data Guess { point: Vector, arrival_seconds: F64, doubt: F64 }

// There's no guess until she has seen enough, or when the ball doesn't look like arriving.
pub fn estimate(glimpses: [Glimpse]) -> Guess? {
  claim if glimpses.is_empty() { result is none }

  last = glimpses.size - 1
  if last < 2 * stride { return none }

  motion = motion_through(glimpses[last - 2 * stride], glimpses[last - stride], glimpses[last])
    else motion_after_bounce(glimpses[last - 1], glimpses[last])
  share_read = share_of_curl_read(seconds(glimpses.size))
  (point, flight) = try imagine(motion.ball, motion.swerve * share_read)
  Guess {
    point,
    arrival_seconds: seconds(glimpses[last].tick) + flight,
    doubt: 0.12 + min(1.4 * (1.0 - share_read) * flight, 1.5),
  }
}

// Eyes are poor at acceleration. She starts by assuming a straight shot, and comes to believe in
// the curl only as her time watching the ball adds up.
fn share_of_curl_read(seconds_watched: F64) -> F64 {
  evidence = (seconds_watched / half_read_seconds).powi(3)
  evidence / (1.0 + evidence)
}

// `swerve` is the acceleration that gravity and drag don't explain.
data Motion { ball: Ball, swerve: Vector }

// Fits a parabola to three glimpses, and gives its motion at the last of them. It's none if the
// ball has bounced between them.
fn motion_through(first: Glimpse, middle: Glimpse, last: Glimpse) -> Motion? {
  (early_gap, late_gap) = (seconds(middle.tick - first.tick), seconds(last.tick - middle.tick))
  early = (middle.ball - first.ball) / early_gap
  late = (last.ball - middle.ball) / late_gap
  acceleration = (late - early) / ((early_gap + late_gap) / 2.0)
  swerve = acceleration - natural_acceleration(early.toward(late, 0.5))
  if swerve.length() > most_swerve { return none }

  velocity = late + acceleration * (late_gap / 2.0)
  Motion { ball: Ball { position: last.ball, velocity }, swerve }
}

// Just after a bounce, only the very latest glimpses say anything about where the ball is going.
fn motion_after_bounce(previous: Glimpse, last: Glimpse) -> Motion {
  velocity = (last.ball - previous.ball) / seconds(last.tick - previous.tick)
  Motion { ball: Ball { position: last.ball, velocity }, swerve: Vector {} }
}

// Plays the rest of the flight in her head. This gives where it meets the line, and how long it
// takes to come within her reach.
fn imagine(start: Ball, swerve: Vector) -> (Vector, F64)? {
  var ball = start
  for step in 0..most_imagined_steps {
    before = ball.position
    if ball.velocity.z >= 0.0 { return none }
    ball.drift(swerve, imagined_step)
    if ball.position.z <= 0.0 {
      advance = before.z - ball.position.z
      steps = F64(step) + (before.z - meeting_z) / advance
      return (before.toward(ball.position, before.z / advance), max(steps, 0.0) * imagined_step)
    }
  }

  none
}
