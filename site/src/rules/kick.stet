// Plays a whole kick out. Nothing is left to chance, so the same shot always gives the same kick.
import ./ball { Ball, ball_radius, is_above_grass }
import ./body { Body }
import ./film { Film, Frame, look_alike, unseen_flight_never_sways_her }
import ./goal { meet_net, woodwork }
import ./keeper { Keeper }
import ./keeper_body { body_of, parry }
import ./outfield { Outfield }
import ./referee {
  Obstacle, Outcome, Touch, find_first_touch, is_first_touch, is_over_line, judge, scores_at,
}
import ./spots { Mark, Place, Spot, x_of }
import ./strike { Strike }
import ./vector { Vector }

const woodwork_bounce = 0.6
pub const most_kick_ticks = 3600

// All that decides a kick: what the player chooses and, only in a match, where the keeper stands.
pub data Shot { spot: Spot, screen: Place, strike: Strike, match_mark: Mark? = none }

pub fn Shot.is_in_match(self) -> Bool { @match_mark is not none }

pub fn Shot.mark(self) -> Mark {
  claim if @match_mark is some(mark) { result == mark } else { result == @spot.usual_mark }

  @match_mark else @spot.usual_mark
}

pub type Kick {
  pub readonly film: Film,
  pub readonly first_touch: Touch?,
  pub readonly outcome: Outcome,
  flight: ProofOnly<List<Ball>>,  // The ball of each frame, with its velocity and its spin.
}
  // It's a goal just when the ball that's in the film wholly crosses the line inside the frame.
  claim (@outcome == :goal)
    == any tick in 0..@film.frames.size { scores_at(@film.frames.map(frame => frame.ball), tick) }
  claim @outcome == judge(@film.frames.map(frame => frame.ball), @first_touch?.obstacle)
  // The first touch is the first thing in the film that the ball hit while it was in play.
  claim is_first_touch(
    @first_touch,
    @film.frames.map(frame => frame.ball),
    @film.frames.map(frame => frame.hit),
  )
  // She dives only at the guess that the film has for that moment.
  claim every frame in @film.frames { follows_guesses(frame.keeper, @film.frames, frame.tick) }
  // Her every move, on her feet or in the air, is her reaction to her guess of the tick before.
  claim every tick in 1..@film.frames.size {
    identical(@film.frames[tick].keeper, keeper_after(@film.frames[tick - 1]))
  }
  // Each frame's ball and hit follow from the last, against the keeper and players of that frame.
  claim is_film_of(@film, @flight)
  claim every frame in @film.frames { is_above_grass(frame.ball) }

spec fn is_film_of(film: Film, flight: [Ball]) -> Bool {
  flight.size == film.frames.size
    and (every tick, frame in film.frames { identical(frame.ball, flight[tick].position) })
    and every tick in 1..flight.size {
      frame = film.frames[tick]
      identical(
        (flight[tick], frame.hit),
        advanced(flight[tick - 1], frame.keeper, film.outfield, tick),
      )
    }
}

spec fn keeper_after(frame: Frame) -> Keeper { frame.keeper.after(frame.guess, frame.tick) }

// Take two kicks at which she starts alike, and has had the same glimpses at each tick before
// `now`. Then she's in the same place and the same dive at `now`, wherever the balls went while
// they were hidden, and whoever hid them.
pub proof fn unseen_flight_never_moves_her(one: Kick, other: Kick, now: Size) {
  require now < one.film.frames.size and now < other.film.frames.size
  require identical(one.film.frames[0].keeper, other.film.frames[0].keeper)
  require every tick in 0..now { look_alike(one.film.frames[tick], other.film.frames[tick]) }

  claim identical(one.film.frames[now].keeper, other.film.frames[now].keeper)

  if now > 0 {
    unseen_flight_never_moves_her(one, other, now - 1)
    unseen_flight_never_sways_her(one.film, other.film, now - 1)
  }
}

spec fn follows_guesses(keeper: Keeper, frames: [Frame], now: Int) -> Bool {
  dive = keeper.dive else return true
  dive.tick < now <= frames.size and identical(frames[dive.tick].guess, some(dive.guess))
}

// The kick has the players of this spot and this screen, and starts with the keeper on this mark
// and the ball leaving the boot.
pub spec fn Kick.starts_from(self, spot: Spot, screen: Place?, strike: Strike, mark: Mark) -> Bool {
  identical(@film.outfield, Outfield(spot, screen))
    and if @film.frames.first() is some(start) {
      identical(@flight[0], strike.launch(spot.ball()))
        and identical(start.keeper, Keeper(F64(mark) / 100.0))
        and start.hit is none
    }
}

// A film isn't stopped before its limit until the ball has gone out of play, or has been dead for
// a whole second. A single tick wouldn't do, since a ball hangs still at the top of a bounce.
spec fn Kick.is_played_out(self, tick_limit: Int) -> Bool {
  @film.frames.size >= tick_limit
    or ends_dead(@flight, 240)
    or any frame in @film.frames { frame.ball.z + 0.11 < 0.0 }
}

spec fn ends_dead(flight: [Ball], ticks: Int) -> Bool {
  ticks <= flight.size
    and every tick, ball in flight { tick < flight.size - ticks or has_died(ball) }
}

// It's coming, rising or falling at no more than 0.5 m/s, and either it's outside the posts, or two
// more seconds of that wouldn't take it over the line.
spec fn has_died(ball: Ball) -> Bool {
  may_roll_in =
    ball.position.x.abs() <= 3.66 and ball.position.z + ball.velocity.z * 2.0 + 0.11 < 0.0
  not (ball.velocity.z < -0.5 or ball.velocity.y.abs() > 0.5 or may_roll_in)
}

pub fn Shot.play(self) -> Kick {
  claim result.starts_from(@spot, @screen, @strike, @mark()) and result.is_played_out(3600)

  play(@spot, @screen, @strike, @mark(), most_kick_ticks)
}

pub fn Shot.play_first(self, ticks: Int) -> Kick {
  claim result.starts_from(@spot, @screen, @strike, @mark())

  play(@spot, @screen, @strike, @mark(), ticks)
}

// What the same strike would have done with the teammate off the pitch.
pub fn Shot.play_unscreened(self) -> Kick {
  claim result.starts_from(@spot, none, @strike, @mark()) and result.is_played_out(3600)

  play(@spot, none, @strike, @mark(), most_kick_ticks)
}

fn play(spot: Spot, screen: Place?, strike: Strike, mark: Mark, tick_limit: Int) -> Kick {
  claim result.starts_from(spot, screen, strike, mark) and result.is_played_out(tick_limit)

  var film = Film(Outfield(spot, screen))
  var ball = strike.launch(spot.ball())
  var keeper = Keeper(x_of(mark))
  var hit: Obstacle? = none
  var is_in_play = true, quiet_ticks = 0, settling_ticks = settling_ticks_for(ball)
  spec var flight: [Ball] = []
  while quiet_ticks < settling_ticks and film.frames.size < tick_limit {
    // It began as the shot says.
    invariant identical(film.outfield, Outfield(spot, screen))
    invariant identical(flight.first() else ball, strike.launch(spot.ball()))
    invariant identical(film.frames.first()?.keeper else keeper, Keeper(x_of(mark)))
    invariant if film.frames.first() is some(start) { start.hit is none } else { hit is none }

    // She has acted only on her guesses.
    invariant follows_guesses(keeper, film.frames, film.frames.size)
    invariant every frame in film.frames { follows_guesses(frame.keeper, film.frames, frame.tick) }
    invariant if film.frames.last() is some(last) { identical(keeper, keeper_after(last)) }
    invariant every tick in 1..film.frames.size {
      identical(film.frames[tick].keeper, keeper_after(film.frames[tick - 1]))
    }

    // The ball is one tick ahead of the film.
    invariant is_film_of(film, flight)
    invariant if flight.last() is some(last) {
      identical((ball, hit), advanced(last, keeper, film.outfield, flight.size))
    }

    // It never sinks into the grass.
    invariant is_above_grass(ball.position)
    invariant every frame in film.frames { is_above_grass(frame.ball) }

    // A tick is quiet only if the ball has gone out or died.
    spec has_gone_out = any frame in film.frames { is_over_line(frame.ball) }

    invariant is_in_play or has_gone_out or is_over_line(ball.position)
    invariant settling_ticks > 240
    invariant quiet_ticks < 1 or not is_in_play or has_died(ball)
    invariant has_gone_out or ends_dead(flight, quiet_ticks - 1)

    tick = film.frames.size
    spec flight = flight + [ball]
    keeper.react(film.record(ball.position, hit, keeper), tick)
    settling_ticks = settling_ticks_for(ball)

    hit = advance(edit ball, keeper, film.outfield, tick + 1)
    if is_over_line(ball.position) { is_in_play = false }
    quiet_ticks = if is_in_play and (is_coming(ball) or is_bouncing(ball)) {
      0
    } else {
      quiet_ticks + 1
    }
  }

  path = film.frames.map(frame => frame.ball)
  first_touch = find_first_touch(path, film.frames.map(frame => frame.hit))
  Kick {
    film,
    first_touch,
    outcome: judge(path, first_touch?.obstacle),
    flight: proof_only(flight),
  }
}

// Play runs on for this long once the ball has gone out or died, so as to outlast the live picture.
// Less will do for one that has all but stopped on the pitch, whose verdict may be waiting on it.
fn settling_ticks_for(ball: Ball) -> Int {
  is_on_pitch = ball.position.y == ball_radius and not is_over_line(ball.position)
  if is_on_pitch and ball.velocity.length() < 0.5 { 260 } else { 340 }
}

// A slow ball is still coming if it's near the goal and may yet roll over the line. It has little
// more than a second's travel left in it, so two seconds leaves room for a bounce.
fn is_coming(ball: Ball) -> Bool {
  is_near_goal = ball.position.x.abs() < 4.5
  ball.velocity.z < -0.5 or (is_near_goal and is_over_line(ball.position + ball.velocity * 2.0))
}

// A ball that's in the air may yet drop in off the frame or a player, whichever way it's heading.
fn is_bouncing(ball: Ball) -> Bool { ball.velocity.y.abs() > 0.5 }

// A hit names something that a ball at `center` overlaps, and none means that it overlaps nothing.
// If it overlaps the keeper and something else, the touch is hers.
spec fn is_true_hit(hit: Obstacle?, center: Vector, keeper: Body, players: [Body]) -> Bool {
  if keeper.overlaps(center) { return hit == :keeper }
  match hit {
    some(obstacle) => (any player in players {
      player.role == obstacle and player.overlaps(center)
    }) or (obstacle == :woodwork and any part in woodwork { part.overlaps(center) })
    none => (every player in players { not player.overlaps(center) })
      and every part in woodwork { not part.overlaps(center) }
  }
}

// Moves the ball on to `tick`, and returns what it hit.
fn advance(edit ball: Ball, keeper: Keeper, outfield: Outfield, tick: Int) -> Obstacle? {
  claim is_true_hit(result, flown(old ball).position, body_of(keeper, tick), outfield.at(tick))
  claim if is_above_grass(old ball.position) { is_above_grass(ball.position) }

  before = ball.position
  ball.fly()
  hit = collide(edit ball, body_of(keeper, tick), outfield.at(tick))
  meet_net(edit ball, before)
  hit
}

// These two are for claims, which can't make a call that edits the ball.
fn flown(ball: Ball) -> Ball {
  var moved = copy ball
  moved.fly()
  moved
}

fn advanced(ball: Ball, keeper: Keeper, outfield: Outfield, tick: Int) -> (Ball, Obstacle?) {
  var moved = copy ball
  hit = advance(edit moved, keeper, outfield, tick)
  (moved, hit)
}

fn collide(edit ball: Ball, keeper: Body, players: [Body]) -> Obstacle? {
  claim is_true_hit(result, old ball.position, keeper, players)
  claim result is not none or identical(ball, old ball)
  claim if is_above_grass(old ball.position) { is_above_grass(ball.position) }

  if parry(keeper, edit ball) { return :keeper }
  for player in players {
    if player.deflect(edit ball) { return player.role }
  }

  for part in woodwork {
    if part.deflect(edit ball, woodwork_bounce) { return :woodwork }
  }

  none
}
