import ./coach { opening_shot }
import ./kick { Shot }
import ./link { coach_code, shot_for }
import ./referee { Outcome }
import ./report { Report }
import ./scorebook { SavedKick, Scorebook, Turn }

// Takes these shots in a match, and tells each one's mark and outcome.
pub fn play_match(codes: [Str]) -> (Text, Match) {
  shots = codes.map(shot_for)
  var played = current_match(Map(), shots[0].spot, none), saved = List<SavedKick>()
  for shot in shots {
    report = Report(Shot { ..shot, match_mark: played.mark() })
    saved.push(SavedKick(report, played.id.number, Moment.from_ms(0), saved))
    played = current_match(matches_in(Scorebook().followed_by(saved).entries), shot.spot, none)
  }

  (played.kicks.map(kick => "{kick.shot.mark()} {kick.outcome.name}").join(", "), played)
}

test "she shades toward a shot that's repeated, as far as 2.5 m, and saves it" {
  (told, played) = play_match([coach_code; 4])
  expect told == "50 goal, 150 save, 250 save, 250 save"
  expect played.winner() == :keeper and played.points(:player) == 1
}

test "she moves to her guesses, and not to where the ball was going" {
  (told, played) = play_match(["right_183_705_380_290_108_90_20"; 5])
  expect told == "-100 goal, 0 goal, 100 save, 189 save, 170 save"
  expect played.winner() == :keeper and played.points(:player) == 2
}

test "she stays after a ball that she left, and can be beaten on the side that she has left open" {
  (told, played) = play_match([
    coach_code,
    "arc_-116_750_-355_438_70_0_0",
    "arc_-91_740_-247_186_86_-34_49",
    coach_code,
  ])
  expect told == "50 goal, 150 miss, 150 goal, 50 goal"
  expect played.winner() == :player and played.points(:keeper) == 1
}

test "a block moves her only if she had dived before it" {
  (told, played) = play_match(["arc_-46_701_-239_41_91_-74_-28", "arc_-30_798_-464_141_98_-70_-12"])
  expect told == "50 block, 50 block"
  expect played.mark() == -50 and played.points(:keeper) == 2 and not played.is_over()
}

// Few spots and numbers, so that a drawn log has whole matches, gaps and kicks that came too late.
type MatchNumber = Int where 1 <= it <= 3
data Drawn { is_far: Bool, match_number: MatchNumber?, outcome: Outcome, guess: Coordinate? }

fn log_of(drawn: [Drawn]) -> List<Entry> {
  List.filled_by(drawn.size, i => {
    Drawn { is_far, match_number, outcome, guess } = drawn[i]
    Entry {
      number: i + 1,
      shot: opening_shot(if is_far { :far } else { :arc }),
      outcome,
      hidden_seconds: 0.0,
      feats: [],
      turn: match_number.map(number => Turn { match_number: number, guess }),
    }
  })
}

test "any log gives each match its own kicks, up to the first three points" (drawn: List<Drawn>) {
  matches = matches_in(log_of(drawn))
  var won = 0, lost = 0
  for number in 1..=3 {
    var goals = 0, stops = 0, guesses = List<Coordinate?>()
    for kick in drawn {
      if kick.is_far or kick.match_number != number or goals == 3 or stops == 3 { continue }
      if kick.outcome == :goal { goals += 1 } else { stops += 1 }
      guesses.push(kick.guess)
    }

    if goals == 3 { won += 1 }
    if stops == 3 { lost += 1 }
    played = matches.get(MatchId { spot: :arc, number })
    expect played.map(it => (it.points(:player), it.points(:keeper), it.guesses()))
      == if guesses.is_empty() { none } else { some((goals, stops, guesses)) }
  }

  expect wins_at(matches, :arc, :player) == won and wins_at(matches, :arc, :keeper) == lost
}

test "another match begins only when the latest is over and the next has been asked for" {
  (kick_count, begun) = (each(2, 3), each(none, some(2), some(3), some(4)))
  kick = Drawn { is_far: false, match_number: 2, outcome: :miss, guess: 300 }
  matches = matches_in(log_of(List.filled(kick_count, kick) + [Drawn { ..kick, match_number: 1 }]))
  current = current_match(matches, :arc, begun)
  expect (current.id.number, current.kicks.size)
    == if kick_count == 3 and begun == 3 { (3, 0) } else { (2, kick_count) }
  expect current_match(matches, :far, begun) == Match { id: MatchId { spot: :far, number: 1 } }
}
