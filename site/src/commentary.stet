// A kick, in words.
import ./rules/film { Frame }
import ./rules/keeper { is_threat }
import ./rules/referee { goal_half_width, goal_height }
import ./rules/report { Report, is_hidden }
import ./wording { distance }

// What happened to the ball, in a few words.
pub fn headline(report: Report) -> Text {
  obstacle = report.kick.first_touch?.obstacle
  match (report.kick.outcome, obstacle) {
    (:goal, none) => "Clean in"
    (:goal, some(:keeper)) => "In off the keeper"
    (:goal, some(:woodwork)) => "In off the frame"
    (:goal, some(_)) => "In off a deflection"
    (:save, _) => "She got there"
    (:block, some(:teammate)) => "Into your own screen"
    (:block, _) => "Into a defender"
    (:miss, some(_)) => "Off the frame"
    (:miss, none) => how_it_missed(report)
  }
}

fn how_it_missed(report: Report) -> Text {
  point = report.arrival else return "It never got there"
  (wide, over) = (point.x.abs() - goal_half_width, point.y - goal_height)
  if wide <= 0.0 and over <= 0.0 { return "Stopped on the line" }
  if wide > over { "{distance(wide)} wide" } else { "{distance(over)} over" }
}

// What the keeper is going through at one moment of the replay.
pub fn moment(report: Report, frame: Frame) -> Text {
  if frame.tick == report.last_tick { return "{report.kick.outcome.label}. {headline(report)}." }
  if frame.keeper.dive is not none { return "She has dived, and can't turn back." }
  match (is_hidden(frame), frame.guess) {
    (true, none) => "She can't see the ball."
    (true, some(_)) => "She has lost sight of it, so her guess is frozen."
    (false, none) => "She sees it, but can't place it yet."
    (false, some(guess)) if is_threat(guess) =>
      "She's reading it, and waiting as long as she dares."
    (false, some(_)) => "She thinks it's going to miss."
  }
}
