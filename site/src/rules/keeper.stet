// What the keeper does about her guess. She's never told where the ball really is.
import ./ball { seconds, tick_seconds }
import ./guess { Guess }
import ./referee { goal_half_width, goal_height }
import ./vector { Vector }

pub const keeper_z = 0.25
pub const ready_hands_height = 1.1

const shuffle_acceleration = 7.0
const shuffle_speed = 2.2
const push_off_seconds = 0.24
const dive_speed = 6.2
const longest_reach = 2.7

// She leaves a ball that she expects to miss the goal by more than this.
const safety_margin = 0.45

// `guess` is the one that she acted on, and `hands` is as near to it as she can reach.
pub data Dive { tick: Size, guess: Guess, hands: Vector, duration: F64 }

pub type Keeper { pub readonly x: F64, speed: F64 = 0.0, pub readonly dive: Dive? = none }

pub fn Keeper.new(x: F64) -> Keeper { Keeper { x } }

pub fn is_threat(guess: Guess) -> Bool {
  // She never leaves a ball that she expects to be on the goal, and always leaves one that she
  // expects to be half a meter off it.
  claim if guess.point.x.abs() <= 3.66 and guess.point.y <= 2.44 { result }
  claim if guess.point.x.abs() >= 4.16 or guess.point.y >= 2.94 { not result }

  guess.point.x.abs() < goal_half_width + safety_margin
    and guess.point.y < goal_height + safety_margin
}

// Rounding can only be bounded for numbers of a bounded size. A test checks that real kicks keep to
// these.
spec fn is_in_range(keeper: Keeper, guess: Guess) -> Bool {
  keeper.x.abs() <= 100.0 and guess.point.x.abs() <= 1000.0 and guess.point.y.abs() <= 1000.0
}

// The dive that she'd make if she went now.
pub fn Keeper.plan(self, guess: Guess, tick: Size) -> Dive {
  spec wanted = Vector { x: guess.point.x - @x, y: guess.point.y - 1.1 }
  spec reached = Vector { x: result.hands.x - @x, y: result.hands.y - 1.1 }

  // Her hands go to her guess if it's within 2.7 m of where she holds them.
  // - A guess that's within a millimeter of them is only tested.
  claim if is_in_range(self, guess) and 0.001 <= wanted.length() <= 2.7 {
    (result.hands.x - guess.point.x).abs() <= 0.001
      and (result.hands.y - guess.point.y).abs() <= 0.001
  }

  // Otherwise they go 2.7 m straight toward it.
  claim if is_in_range(self, guess) and wanted.length() > 2.7 {
    (reached.x - wanted.x / wanted.length() * 2.7).abs() <= 0.001
      and (reached.y - wanted.y / wanted.length() * 2.7).abs() <= 0.001
  }

  ready = Vector { x: @x, y: ready_hands_height, z: keeper_z }
  stretch = Vector { ..guess.point, z: keeper_z } - ready
  distance = min(stretch.length(), longest_reach)
  hands = ready + stretch.direction() * distance
  Dive { tick, guess, hands, duration: push_off_seconds + distance / dive_speed }
}

// Whether a dive that began a tick from now would still get there in time.
pub fn Keeper.can_wait(self, guess: Guess, tick: Size) -> Bool {
  seconds(tick) + tick_seconds + @plan(guess, tick).duration <= guess.arrival_seconds
}

// She keeps her feet for as long as she dares, since her guess improves while she watches.
pub fn Keeper.react(edit self, guess: Guess?, tick: Size) {
  spec before = old self

  // Once she has gone, there's no changing her mind.
  claim if before.dive is not none { identical(self, before) }

  // With no guess she doesn't move at all, and otherwise she goes just when she can't wait for a
  // ball that's a threat.
  claim if guess is none { identical(self, before) }
  claim if before.dive is none and guess is some(latest) {
    (@dive is not none) == (is_threat(latest) and not before.can_wait(latest, tick))
  }

  claim if before.dive is none and @dive is some(dive) {
    dive.tick == tick and identical(some(dive.guess), guess)
  }

  // The dive is the one that she planned from that guess, and starts from where she stands.
  claim if before.dive is none and @dive is some(dive) {
    identical(dive, before.plan(dive.guess, tick)) and identical(@x, before.x)
  }

  // On her feet, she keeps to 2.2 m/s, and never speeds up away from a guess that's within 3 m of
  // the middle of the goal.
  claim if guess is some(latest) and is_in_range(before, latest) and before.speed.abs() <= 2.201 {
    @speed.abs() <= 2.201
      and (@x - before.x).abs() <= 0.01
      and (if before.x <= latest.point.x <= 3.0 { @speed >= min(before.speed, 0.0) - 0.001 })
      and (if -3.0 <= latest.point.x <= before.x { @speed <= max(before.speed, 0.0) + 0.001 })
  }

  if @dive is not none { return }
  latest = guess else return
  if is_threat(latest) and not @can_wait(latest, tick) {
    @dive = @plan(latest, tick)
  } else {
    @shuffle_toward(latest.point.x.clamp(0.6 - goal_half_width, goal_half_width - 0.6))
  }
}

// The keeper a tick later, for claims, which can't call `react` themselves.
pub fn Keeper.after(self, guess: Guess?, tick: Size) -> Keeper {
  var keeper = copy self
  keeper.react(guess, tick)
  keeper
}

fn Keeper.shuffle_toward(edit self, x: F64) {
  wanted = ((x - @x) * 5.0).clamp(-shuffle_speed, shuffle_speed)
  most_change = shuffle_acceleration * tick_seconds
  @speed += (wanted - @speed).clamp(-most_change, most_change)
  @x += @speed * tick_seconds
}
