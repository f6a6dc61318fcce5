// The laws of the game: when a ball is in, and what a kick goes down as.
import ./ball { ball_radius }
import ./vector { Vector }

// These measure the inside of the frame.
pub const goal_half_width = 3.66
pub const goal_height = 2.44

pub table Outcome | label: Str | plural: Str {
  goal            | "Goal"     | "Goals"
  save            | "Save"     | "Saves"
  block           | "Block"    | "Blocks"
  miss            | "Miss"     | "Misses"
}

// What the ball can run into while it's in play.
pub type Obstacle = keeper | defender | teammate | woodwork
pub data Touch { tick: Size, obstacle: Obstacle }

pub fn is_over_line(ball: Vector) -> Bool { ball.z + ball_radius < 0.0 }

fn is_inside_frame(ball: Vector) -> Bool {
  ball.x.abs() + ball_radius <= goal_half_width and ball.y + ball_radius <= goal_height
}

// Law 10, in its own numbers: the ball has a radius of 11 cm, and the goal is 7.32 m by 2.44 m.
// Only the first crossing counts, since the ball is out of play after that.
pub spec fn scores_at(path: [Vector], tick: Int) -> Bool {
  0 <= tick < path.size
    and path[tick].z + 0.11 < 0.0
    and path[tick].x.abs() + 0.11 <= 3.66
    and path[tick].y + 0.11 <= 2.44
    and every earlier in 0..tick { not (path[earlier].z + 0.11 < 0.0) }
}

// `path` has the ball's center at each tick. A ball that goes in is a goal, whoever touched it, and
// any other kick is put down to the first thing that it hit.
pub fn judge(path: [Vector], first_touch: Obstacle?) -> Outcome {
  claim (result == :goal) == any tick in 0..path.size { scores_at(path, tick) }
  claim (result == :save) == (result != :goal and first_touch == :keeper)
  claim (result == :block) == (result != :goal and first_touch is some(:defender | :teammate))

  // A ball that never has all of itself behind the line is never given as a goal.
  claim if (every ball in path { ball.z >= -0.1 }) { result != :goal }

  if path.find_where(is_over_line) is some(tick) and is_inside_frame(path[tick]) { return :goal }
  match first_touch {
    some(:keeper) => :save
    some(:defender | :teammate) => :block
    some(:woodwork) | none => :miss
  }
}
