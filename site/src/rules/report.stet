// The story of a kick, read from its film.
import ./ball { is_above_grass, seconds, tick_seconds }
import ./film { Frame }
import ./keeper { Dive }
import ./kick { Kick, Shot, most_kick_ticks }
import ./referee { Outcome, is_over_line, scores_at }
import ./sight { Sight, is_hidden, sight_of }
import ./vector { Vector }

// A goal is called as the ball's middle reaches the line, but a slow one has to be nearly over it.
const most_lead_ticks = 24

pub type Report {
  pub readonly shot: Shot,
  pub readonly kick: Kick,
  pub readonly unscreened_outcome: Outcome,
  pub readonly last_tick: Size,  // When the ball reached the line, or was stopped on its way.
  // Where the strike alone was taking the ball on the goal line, whether or not it got there. Her
  // guess is measured from this. It's none if the ball would stop short, or first hit a defender or
  // the teammate.
  pub readonly destination: Vector?,
  // Where a goal really crossed the line, after any rebound. No other kick has one.
  pub readonly goal_point: Vector?,
  pub readonly dive: Dive?,
}
  // The kick is the one that the shot plays, and is compared with the same shot without its screen.
  claim identical(@kick, @shot.play())
  claim @unscreened_outcome == @shot.play_unscreened().outcome
  // The dive is the one that the film has as the flight ends.
  claim @last_tick < @kick.film.frames.size
    and identical(@dive, @kick.film.frames[@last_tick].keeper.dive)
  // A goal isn't called before it's going in, and crosses where its middle first meets the line.
  claim if @kick.outcome == :goal {
    is_going_in(@kick.film.frames, @last_tick)
      and identical(@goal_point, meeting_with_line(@kick.film.frames[..=@last_tick]))
  }
  claim (@goal_point is not none) == (@kick.outcome == :goal)
  // A rebound off her or the frame doesn't change where the ball was going. One that hit another
  // player wasn't going anywhere that she could have read.
  claim match @kick.first_touch?.obstacle {
    some(:keeper | :woodwork) => identical(@destination, untouched_arrival(@shot))
    some(:defender | :teammate) => @destination is none
    none => identical(@destination, meeting_with_line(@kick.film.frames[..=@last_tick]))
  }
  // However the kick ends, the ball is never shown arriving below the grass.
  claim if @destination is some(point) { is_above_grass(point) }
  claim if @goal_point is some(point) { is_above_grass(point) }

spec fn meeting_with_line(flight: [Frame]) -> Vector? {
  frame = try flight.first_where(it => it.ball.z <= 0.0)
  Vector { ..frame.ball, z: 0.0 }
}

// The ball's middle has reached the line, and all of it goes in within the next tenth of a second.
spec fn is_going_in(frames: [Frame], tick: Int) -> Bool {
  0 <= tick < frames.size
    and frames[tick].ball.z <= 0.0
    and any over in tick..=tick + 24 { scores_at(frames.map(frame => frame.ball), over) }
}

pub fn Report.new(shot: Shot) -> Report {
  claim result.shot == shot

  kick = shot.play()
  last_tick = last_tick_of(kick)
  frames = kick.film.frames
  crossing = frames[..=last_tick]
    .first_where(frame => frame.ball.z <= 0.0)
    .map(frame => Vector { ..frame.ball, z: 0.0 })
  Report {
    shot,
    unscreened_outcome: shot.play_unscreened().outcome,
    last_tick,
    destination: match kick.first_touch?.obstacle {
      some(:keeper | :woodwork) => untouched_arrival(shot)
      some(:defender | :teammate) => none
      none => crossing
    },
    goal_point: if kick.outcome == :goal { crossing } else { none },
    dive: frames[last_tick].keeper.dive,
    kick,
  }
}

fn last_tick_of(kick: Kick) -> Size {
  claim if kick.outcome == :goal { is_going_in(kick.film.frames, result) }

  frames = kick.film.frames
  if kick.outcome == :goal {
    over =
      frames.find_where(frame => is_over_line(frame.ball)) else panic("a goal crosses the line")
    prove scores_at(frames.map(frame => frame.ball), over)
    return frames.find_where(frame => frame.ball.z <= 0.0 and frame.tick >= over - most_lead_ticks)
      else over
  }

  if kick.first_touch is some(touch) { return touch.tick }
  frames.find_where(frame => frame.ball.z <= 0.0) else (frames.size - 1)
}

// Where the ball would have met the line with nothing in its way. It's none if it would stop short.
pub fn untouched_arrival(shot: Shot) -> Vector? {
  claim if result is some(point) { is_above_grass(point) }

  var ball = shot.strike.launch(shot.spot.ball())
  for _ in 0..most_kick_ticks {
    ball.fly()
    if ball.position.z <= 0.0 { return Vector { ..ball.position, z: 0.0 } }
  }

  none
}

// Where the ball was going, if a rebound took it into the goal somewhere else.
pub fn Report.diverted_from(self) -> Vector? {
  if @goal_point is none or @goal_point == @destination { none } else { @destination }
}

// Whether the first touch was a defender's or the teammate's.
pub fn Report.is_deflected(self) -> Bool {
  @kick.first_touch?.obstacle is some(:defender | :teammate)
}

pub fn Report.flight(self) -> [Frame] { @kick.film.frames[..=@last_tick] }

// The frame that shows at a time, which is the first or the last if the film doesn't reach that
// far.
pub fn Report.frame_at(self, time: F64) -> Frame {
  frames = @kick.film.frames
  frames[(time / tick_seconds).round().to_int_clamped(0, frames.size - 1)]
}

pub fn Report.flight_seconds(self) -> F64 { seconds(@last_tick) }

pub fn Report.hidden_seconds(self) -> F64 {
  seconds(@kick.film.frames[..@last_tick].count(is_hidden))
}

// The runs of ticks that have this sight, each from its first tick to the one after its last.
pub fn Report.stretches_of(self, sight: Sight) -> List<(Int, Int)> {
  claim every tick in 0..@last_tick {
    (sight_of(@kick.film.frames[tick]) == sight) == is_covered(tick, result)
  }

  var stretches = List<(Int, Int)>()
  for done, frame in @kick.film.frames[..@last_tick] {
    invariant every stretch in stretches { stretch.0 < stretch.1 <= done }

    if sight_of(frame) != sight { continue }
    if stretches.last()?.1 == frame.tick {
      stretches[stretches.size - 1].1 += 1
    } else {
      stretches.push((frame.tick, frame.tick + 1))
    }
  }

  stretches
}

spec fn is_covered(tick: Int, stretches: [(Int, Int)]) -> Bool {
  any stretch in stretches { stretch.0 <= tick < stretch.1 }
}

// The guess that she dived on, and where the ball was going.
pub data GuessGap { guess: Vector, destination: Vector }

pub fn GuessGap.length(self) -> F64 { (@guess - @destination).length() }

// It's none unless she dived before any touch, at a ball that had a destination.
pub fn Report.guess_gap(self) -> GuessGap? {
  dive = try @dive
  if @kick.first_touch is some(touch) and dive.tick >= touch.tick { return none }
  GuessGap { guess: dive.guess.point, destination: try @destination }
}

// How far out she was, in meters.
pub fn Report.guess_error(self) -> F64? {
  claim if @kick.first_touch is none { identical(result, error_of(@dive, @destination)) }

  // Off her or the frame, the truth is where the ball would have met the line untouched, whether or
  // not it goes in. A dive that she began after the touch was at the rebound, and isn't measured.
  claim if @kick.first_touch is some(touch) and touch.obstacle is :keeper | :woodwork {
    if @dive is some(dive) and dive.tick < touch.tick {
      identical(result, error_of(dive, untouched_arrival(@shot)))
    } else {
      result is none
    }
  }

  // Off any other player, there's nothing to measure.
  claim if @kick.first_touch?.obstacle is some(:defender | :teammate) { result is none }

  (try @guess_gap()).length()
}

spec fn error_of(dive: Dive?, truth: Vector?) -> F64? {
  ((try dive).guess.point - (try truth)).length()
}
