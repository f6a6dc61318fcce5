// What the keeper does about her guess. She's never told where the ball really is.
import ./ball { seconds, tick_seconds }
import ./guess { Guess }
import ./referee { goal_half_width, goal_height }
import ./vector { Vector }

pub const keeper_z = 0.25
pub const ready_hands_height = 1.1

const shuffle_acceleration = 7.0
const shuffle_speed = 2.2
const push_off_seconds = 0.24
const dive_speed = 6.2
const longest_reach = 2.7

// She leaves a ball that she expects to miss the goal by more than this.
const safety_margin = 0.45

// `guess` is the one that she acted on, and `hands` is as near to it as she can reach.
pub data Dive { tick: Size, guess: Guess, hands: Vector, duration: F64 }

pub type Keeper { pub readonly x: F64, speed: F64 = 0.0, pub readonly dive: Dive? = none }

pub fn Keeper.new(x: F64) -> Keeper { Keeper { x } }

pub fn is_threat(guess: Guess) -> Bool {
  guess.point.x.abs() < goal_half_width + safety_margin
    and guess.point.y < goal_height + safety_margin
}

// The dive that she'd make if she went now.
pub fn Keeper.plan(self, guess: Guess, tick: Size) -> Dive {
  ready = Vector { x: @x, y: ready_hands_height, z: keeper_z }
  stretch = Vector { ..guess.point, z: keeper_z } - ready
  distance = min(stretch.length(), longest_reach)
  hands = ready + stretch.direction() * distance
  Dive { tick, guess, hands, duration: push_off_seconds + distance / dive_speed }
}

// Whether a dive that began a tick from now would still get there in time.
pub fn Keeper.can_wait(self, guess: Guess, tick: Size) -> Bool {
  seconds(tick) + tick_seconds + @plan(guess, tick).duration <= guess.arrival_seconds
}

// She keeps her feet for as long as she dares, since her guess improves while she watches.
pub fn Keeper.react(edit self, guess: Guess?, tick: Size) {
  spec before = old self

  // Once she has gone, there's no changing her mind.
  claim if before.dive is not none { identical(self, before) }

  // She never dives on nothing, and otherwise goes just when she can't wait for a ball that's a
  // threat.
  claim if before.dive is none and guess is none { @dive is none }
  claim if before.dive is none and guess is some(latest) {
    (@dive is not none) == (is_threat(latest) and not before.can_wait(latest, tick))
  }

  claim if before.dive is none and @dive is some(dive) {
    dive.tick == tick and identical(some(dive.guess), guess)
  }

  if @dive is not none { return }
  latest = guess else return
  if is_threat(latest) and not @can_wait(latest, tick) {
    @dive = @plan(latest, tick)
  } else {
    @shuffle_toward(latest.point.x.clamp(0.6 - goal_half_width, goal_half_width - 0.6))
  }
}

fn Keeper.shuffle_toward(edit self, x: F64) {
  wanted = ((x - @x) * 5.0).clamp(-shuffle_speed, shuffle_speed)
  most_change = shuffle_acceleration * tick_seconds
  @speed += (wanted - @speed).clamp(-most_change, most_change)
  @x += @speed * tick_seconds
}
