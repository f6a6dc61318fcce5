// The record of a flight, tick by tick, with what the keeper saw and thought. The keeper acts only
// on the guesses in here, and the replay draws the same ones.
import ./guess { Glimpse, Guess, estimate }
import ./keeper { Keeper }
import ./keeper_body { eye_of }
import ./outfield { Outfield, is_in_sight }
import ./referee { Obstacle }
import ./vector { Vector }

// `hit` is what the ball ran into on its way to this frame, whether or not it was in play.
pub data Frame {
  tick: Size,
  ball: Vector,
  hit: Obstacle?,
  keeper: Keeper,
  is_seen: Bool,
  guess: Guess?,
}

pub spec fn glimpses_in(frames: [Frame]) -> [Glimpse] {
  frames.filter(frame => frame.is_seen).map(frame => Glimpse { tick: frame.tick, ball: frame.ball })
}

pub type Film {
  pub readonly outfield: Outfield,
  pub readonly frames: List<Frame> = [],
  glimpses: List<Glimpse> = [],
}
  // A moment counts as seen just when the ball is in her line of sight, from where her head is
  // then.
  claim every tick, frame in @frames {
    frame.tick == tick
      and frame.is_seen == is_in_sight(eye_of(frame.keeper, tick), frame.ball, @outfield.at(tick))
  }
  // Each guess is worked out from the moments that she has seen so far, and from nothing else.
  claim every tick, frame in @frames {
    identical(frame.guess, estimate(glimpses_in(@frames[..tick + 1])))
  }
  claim identical(@glimpses[..], glimpses_in(@frames))

pub fn Film.new(take outfield: Outfield) -> Film { Film { outfield } }

// Adds the next tick, and returns her guess.
pub fn Film.record(edit self, ball: Vector, hit: Obstacle?, keeper: Keeper) -> Guess? {
  spec tick_now = old @frames.size
  claim @frames.size == tick_now + 1 and identical(@frames[..tick_now], old @frames[..])
  claim identical(result, @frames[tick_now].guess)
  claim identical(@frames[tick_now].ball, ball) and identical(@frames[tick_now].keeper, keeper)
  claim @frames[tick_now].hit == hit

  // While the ball is hidden, nothing that it does can change her mind.
  claim if tick_now > 0 and not @frames[tick_now].is_seen {
    identical(result, @frames[tick_now - 1].guess)
  }

  tick = @frames.size
  is_seen = is_in_sight(eye_of(keeper, tick), ball, @outfield.at(tick))
  if is_seen { @glimpses.push(Glimpse { tick, ball }) }
  guess = estimate(@glimpses)
  @frames.push(Frame { tick, ball, hit, keeper, is_seen, guess })
  guess
}

// To her, two moments are alike if the ball is hidden in both, or seen in the same place.
pub spec fn look_alike(one: Frame, other: Frame) -> Bool {
  one.is_seen == other.is_seen and (not one.is_seen or identical(one.ball, other.ball))
}

// If two flights have looked alike so far, she has the same guess about both.
pub proof fn unseen_flight_never_sways_her(one: Film, other: Film, now: Size) {
  require now < one.frames.size and now < other.frames.size
  require every tick in 0..=now { look_alike(one.frames[tick], other.frames[tick]) }

  claim identical(one.frames[now].guess, other.frames[now].guess)

  have_same_glimpses(one.frames[..now + 1], other.frames[..now + 1])
}

proof fn have_same_glimpses(one: [Frame], other: [Frame]) {
  require one.size == other.size
  require every i, frame in one { frame.tick == other[i].tick and look_alike(frame, other[i]) }

  claim identical(glimpses_in(one), glimpses_in(other))

  if one.size > 0 {
    have_same_glimpses(one[..one.size - 1], other[..other.size - 1])
  }
}
