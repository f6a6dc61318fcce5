// The laws of the game: when a ball is in, and what a kick goes down as.
import ./ball { ball_radius }
import ./vector { Vector }

// These measure the inside of the frame.
pub const goal_half_width = 3.66
pub const goal_height = 2.44

pub table Outcome | label: Str | plural: Str {
  goal            | "Goal"     | "Goals"
  save            | "Save"     | "Saves"
  block           | "Block"    | "Blocks"
  miss            | "Miss"     | "Misses"
}

// What the ball can run into while it's in play.
pub type Obstacle = keeper | defender | teammate | woodwork
pub data Touch { tick: Size, obstacle: Obstacle }

pub fn is_over_line(ball: Vector) -> Bool { ball.z + ball_radius < 0.0 }

fn is_inside_frame(ball: Vector) -> Bool {
  ball.x.abs() + ball_radius <= goal_half_width and ball.y + ball_radius <= goal_height
}

// Law 10, in its own numbers: the ball has a radius of 11 cm, and the goal is 7.32 m by 2.44 m.
// Only the first crossing counts, since the ball is out of play after that.
pub spec fn scores_at(path: [Vector], tick: Int) -> Bool {
  0 <= tick < path.size
    and path[tick].z + 0.11 < 0.0
    and path[tick].x.abs() + 0.11 <= 3.66
    and path[tick].y + 0.11 <= 2.44
    and every earlier in 0..tick { not (path[earlier].z + 0.11 < 0.0) }
}

// `path` has the ball's center at each tick. A ball that goes in is a goal, whoever touched it, and
// any other kick is put down to the first thing that it hit.
pub fn judge(path: [Vector], first_touch: Obstacle?) -> Outcome {
  claim (result == :goal) == any tick in 0..path.size { scores_at(path, tick) }
  claim (result == :save) == (result != :goal and first_touch == :keeper)
  claim (result == :block) == (result != :goal and first_touch is some(:defender | :teammate))

  // A ball that never has all of itself behind the line is never given as a goal.
  claim if (every ball in path { ball.z >= -0.1 }) { result != :goal }

  if path.find_where(is_over_line) is some(tick) and is_inside_frame(path[tick]) { return :goal }
  match first_touch {
    some(:keeper) => :save
    some(:defender | :teammate) => :block
    some(:woodwork) | none => :miss
  }
}

// The ball is in play until all of it has been behind the line. What it hit on its way to a tick
// counts if it was in play at the tick before.
pub spec fn is_in_play_until(path: [Vector], tick: Int) -> Bool {
  every earlier in 0..min(tick, path.size) { not (path[earlier].z + 0.11 < 0.0) }
}

pub spec fn is_first_touch(touch: Touch?, path: [Vector], hits: [Obstacle?]) -> Bool {
  match touch {
    some(Touch { tick, obstacle }) => tick < hits.size
      and hits[tick] == obstacle
      and is_in_play_until(path, tick)
      and every earlier in 0..tick { hits[earlier] is none }
    none => every tick, hit in hits { hit is none or not is_in_play_until(path, tick) }
  }
}

// `hits` has what the ball ran into on its way to each point of `path`.
pub fn find_first_touch(path: [Vector], hits: [Obstacle?]) -> Touch? {
  require path.size == hits.size

  claim is_first_touch(result, path, hits)

  for tick, hit in hits {
    if hit is some(obstacle) { return Touch { tick, obstacle } }
    if is_over_line(path[tick]) { return none }
  }

  none
}
