// The record of a flight, tick by tick, with what the keeper saw and thought. The keeper acts only
// on the guesses in here, and the replay draws the same ones.
import ./guess { Glimpse, Guess, estimate }
import ./keeper { Keeper }
import ./keeper_body { eye_of }
import ./lineup { Lineup, is_in_sight }
import ./vector { Vector }

pub data Frame { tick: Size, ball: Vector, keeper: Keeper, is_seen: Bool, guess: Guess? }

pub spec fn glimpses_in(frames: [Frame]) -> [Glimpse] {
  frames.filter(frame => frame.is_seen).map(frame => Glimpse { tick: frame.tick, ball: frame.ball })
}

pub type Film {
  pub readonly lineup: Lineup,
  pub readonly frames: List<Frame> = [],
  glimpses: List<Glimpse> = [],
}
  // A moment counts as seen just when the ball is in her line of sight, from where her head is
  // then.
  claim every tick, frame in @frames {
    frame.tick == tick
      and frame.is_seen == is_in_sight(eye_of(frame.keeper, tick), frame.ball, @lineup.at(tick))
  }
  // Each guess is worked out from the moments that she has seen so far, and from nothing else.
  claim every tick, frame in @frames {
    identical(frame.guess, estimate(glimpses_in(@frames[..tick + 1])))
  }
  claim identical(@glimpses[..], glimpses_in(@frames))

pub fn Film.new(take lineup: Lineup) -> Film { Film { lineup } }

// Adds the next tick, and returns her guess.
pub fn Film.record(edit self, ball: Vector, keeper: Keeper) -> Guess? {
  spec tick_now = old @frames.size
  claim @frames.size == tick_now + 1 and identical(@frames[..tick_now], old @frames[..])
  claim identical(result, @frames[tick_now].guess)

  // While the ball is hidden, nothing that it does can change her mind.
  claim if tick_now > 0 and not @frames[tick_now].is_seen {
    identical(result, @frames[tick_now - 1].guess)
  }

  tick = @frames.size
  is_seen = is_in_sight(eye_of(keeper, tick), ball, @lineup.at(tick))
  if is_seen { @glimpses.push(Glimpse { tick, ball }) }
  guess = estimate(@glimpses)
  @frames.push(Frame { tick, ball, keeper, is_seen, guess })
  guess
}
