// A kick or a match, in words.
import ./rules/feats { achieves, feats_of }
import ./rules/film { Frame }
import ./rules/keeper { is_threat }
import ./rules/match_play { Match }
import ./rules/preview { ticks_per_dot }
import ./rules/referee { goal_half_width, goal_height }
import ./rules/report { Report }
import ./rules/scorebook { Entry }
import ./rules/sight { is_hidden, sight_of }
import ./rules/spots { widest_mark }
import ./rules/strike { Contact }
import ./wording { distance, on_the_line }

// What happened to the ball, in a few words.
pub fn headline(report: Report) -> Text {
  obstacle = report.kick.first_touch?.obstacle
  match (report.kick.outcome, obstacle) {
    (:goal, none) => "Clean in"
    (:goal, some(:keeper)) => "In off the keeper"
    (:goal, some(:woodwork)) => "In off the frame"
    (:goal, some(_)) => "In off a deflection"
    (:save, _) => "She got there"
    (:block, some(:teammate)) => "Into your own screen"
    (:block, _) => "Into a defender"
    (:miss, some(_)) => "Off the frame"
    (:miss, none) => how_it_missed(report)
  }
}

fn how_it_missed(report: Report) -> Text {
  point = report.destination else return "It never got there"
  (wide, over) = (point.x.abs() - goal_half_width, point.y - goal_height)
  if wide <= 0.0 and over <= 0.0 { return "Stopped on the line" }
  if wide > over { "{distance(wide)} wide" } else { "{distance(over)} over" }
}

// Why it ended as it did, with a hint for next time.
pub fn story(report: Report) -> Str {
  match report.kick.outcome {
    :goal => why_it_scored(report)
    :save => why_it_was_saved(report)
    :block if report.kick.first_touch?.obstacle == :teammate =>
      "He should stand in her line of sight, and not in the ball's path."
    :block => "Curl it around them, or aim high and strike the top of the ball to dip it."
    :miss if report.shot.strike.contact == Contact {} and report.destination is not none =>
      "With no spin and enough power it goes where you aim, so aim well inside the frame."
    :miss =>
      "The crosshair is where it would go with no spin. Allow for the bend, and for the power."
  }
}

fn why_it_scored(report: Report) -> Str {
  if report.is_deflected() {
    if report.shot.is_in_match() {
      return "It changed course off a player, which no keeper can read."
    }

    return `It changed course off a player, which no keeper can read. Such luck wins "Score" alone.`
  }

  match (achieves(report, :screen), achieves(report, :fool)) {
    (true, true) =>
      "Your screen cost her a good look, so she had to dive before she'd read the ball."
    (true, false) => "Your screen made that. With a clear view, she'd have saved it."
    (false, true) if report.kick.first_touch is not none =>
      "She had to go before she'd read the ball, and it was heading far from her guess."
    (false, true) => "She had to go before she'd read the ball, and it ended far from her guess."
    (false, false) => "That one owed more to the strike than to what she saw."
  }
}

fn why_it_was_saved(report: Report) -> Str {
  if report.destination is some(point)
      and (point.x.abs() > goal_half_width or point.y > goal_height) {
    "It was going to miss anyway, but she wasn't taking the chance."
  } else if report.hidden_seconds() < 0.1 {
    // The guide showed the start of this very flight, so this frame was its first dot.
    if is_hidden(report.flight()[ticks_per_dot]) {
      "She lost only the start of it. Aim or curl it so that it stays hidden for longer."
    } else {
      "She watched nearly all of it. Move your teammate until the guide's first dots turn violet."
    }
  } else if report.guess_error() is some(error) and error < 0.3 {
    "She lost sight of it, but still guessed well. Try more spin, or hide it for longer."
  } else {
    "She was guessing, but it came within her reach. Go closer to a corner."
  }
}

// Owns up to a saved kick that wouldn't be recorded today as it was then.
pub fn change_since(entry: Entry, today: Report) -> Text? {
  start = "The game has changed since this kick, which stays in your record"
  if entry.outcome != today.kick.outcome { return "{start} as a {entry.outcome.name}." }
  if Set.of(entry.feats) != Set.of(feats_of(today)) {
    return "{start} with the stars that it won then."
  }

  none
}

// What the keeper is going through at one moment of the replay.
pub fn moment(report: Report, frame: Frame) -> Text {
  if frame.tick == report.last_tick { return "{report.kick.outcome.label}. {headline(report)}." }
  if frame.keeper.dive is not none { return "She has dived, and can't turn back." }
  if sight_of(frame) == :past { return "It's past her, and out of her sight." }
  match (is_hidden(frame), frame.guess) {
    (true, none) => "She can't see the ball."
    (true, some(_)) => "She has lost sight of it, so her guess is frozen."
    (false, none) => "She sees it, but can't place it yet."
    (false, some(guess)) if is_threat(guess) =>
      "She's reading it, and waiting as long as she dares."
    (false, some(_)) => "She thinks it's going to miss."
  }
}

// The result, or else where she'll stand for the coming kick and why.
pub fn match_note(current: Match) -> Text {
  if current.winner() is some(winner) {
    verb = if winner == :player { "won" } else { "lost" }
    return "You {verb} the match {current.points(:player)}–{current.points(:keeper)}."
  }

  (mark, place) = (current.mark(), on_the_line(current.mark()))
  guesses = current.guesses()
  last = guesses.last() else return "First to three. She starts on her usual mark, {place}."

  // She may have dived since then, in the live picture that follows a block or a rebound.
  guess = last else return "She hadn't dived when the kick was decided, so she'll stay at {place}."
  dived = "She dived for {on_the_line(guess)}"
  if guess == mark {
    "{dived}, so that's where she'll stand."
  } else if mark.abs() == widest_mark {
    "{dived}, so she'll stand at {place}, as wide as she goes."
  } else {
    "{dived}, so she'll move 1 m that way, to {place}."
  }
}
