import ./rules/coach { opening_shot }
import ./rules/feats { Feat }
import ./rules/guess { Guess }
import ./rules/kick { Shot }
import ./rules/link { coach_code, code_for }
import ./rules/match_play { play_match }
import ./rules/preview { preview_of }
import ./rules/report { report_of }
import ./rules/sight_line { lined_up }
import ./rules/spots { Place, Spot }
import ./rules/strike { Aim, Strike }
import ./rules/vector { Vector }

test "each kind of kick is told as what it was" {
  (code, expected_headline, story_start) = each(
    (coach_code, "Clean in", "Your screen cost her"),
    ("arc_250_850_-335_222_88_0_0", "Clean in", "That one owed more to the strike"),
    ("arc_-74_741_364_32_103_0_0", "In off the frame", "That one owed more to the strike"),
    ("center_93_735_394_0_92_8_-65", "In off the frame", "Your screen made that"),
    (
      "arc_250_850_-328_355_110_-68_57",
      "In off the keeper",
      "She had to go before she'd read the ball, and it was heading far",
    ),
    ("right_389_700_135_218_117_-84_-48", "In off a deflection", "It changed course"),
    ("arc_250_850_250_170_95_0_0", "She got there", "She watched nearly all"),
    ("arc_250_850_385_120_80_0_0", "She got there", "It was going to miss anyway"),
    ("arc_-30_700_100_100_110_0_0", "Into your own screen", "He should stand"),
    ("arc_250_850_-260_100_110_0_0", "Into a defender", "Curl it around"),
    ("arc_250_850_-300_256_90_0_0", "Off the frame", "With no spin"),
  )
  report = report_of(code)
  expect headline(report) == expected_headline
  expect story(report).starts_with(story_start)
}

const move_him =
  "She watched nearly all of it. Move your teammate until the guide's first dots turn violet."

const hide_longer =
  "She lost only the start of it. Aim or curl it so that it stays hidden for longer."

test "the hint after a save says to move the teammate only if he didn't hide the start" {
  (code, hidden, hint) = each(
    ("channel_-559_850_321_62_116_0_0", "0.09", hide_longer),
    ("center_28_1419_323_42_111_0_0", "0.09", hide_longer),
    ("arc_250_850_250_170_95_0_0", "0.00", move_him),
    ("far_-169_733_50_38_119_72_-25", "0.08", move_him),
  )
  report = report_of(code)
  expect report.kick.outcome == :save and report.hidden_seconds().to_fixed(2) == hidden
  expect story(report) == hint
}

test "a save that was hidden for longer has its own hint, though its start was hidden too" {
  expect story(report_of("arc_-89_850_250_170_95_0_0"))
    == "She lost sight of it, but still guessed well. Try more spin, or hide it for longer."
}

// Hard, low shots, with the teammate stepping across her sight line. Few of them stay hidden.
fn barely_screened(spot: Spot, match_mark: Int?) -> List<Shot> {
  opening = Shot { ..opening_shot(spot), match_mark }
  on_line = lined_up(spot, opening.mark(), opening.screen)
  var shots = List<Shot>()
  for aside in -30..=30 by 6 {
    screen = Place { ..on_line, x: on_line.x + aside }
    if not spot.allows(screen) { continue }
    for x in [-320, -200, 200, 320] {
      shots.push(Shot { ..opening, screen, strike: Strike { aim: Aim { x, y: 60 }, power: 112 } })
    }
  }

  shots
}

test "a hint speaks of the start of the flight just as that kick's guide showed it" {
  set_time_limit(2m)
  var hints = Set<Text>()
  for spot in Spot.all {
    for shot in barely_screened(spot, none) + barely_screened(spot, -150) {
      (hint, is_violet) = (story(Report(shot)), is_hidden(preview_of(shot)[5]))
      expect hint != if is_violet { move_him } else { hide_longer }
      hints.add(hint)
    }
  }

  expect hints.has(move_him) and hints.has(hide_longer)
}

test "the replay says so when she loses a ball that she had been watching" {
  report = report_of("arc_250_850_-335_222_88_0_0")
  lines = report.flight().map(frame => moment(report, frame))
  expect lines[0] == "She sees it, but can't place it yet."
  expect lines.has("She has dived, and can't turn back.")
  for tick, line in lines {
    if line.contains("frozen") {
      expect report.flight()[tick].guess == report.flight()[tick - 1].guess
    }
  }

  expect lines.any(line => line.contains("frozen"))
}

test "the replay says so when she leaves a ball" {
  report = report_of("arc_250_850_100_450_95_0_0")
  expect moment(report, report.flight()[100]) == "She thinks it's going to miss."
}

test "the replay doesn't say that she sees a slow ball that has gone past her" {
  report = report_of("far_-313_827_125_321_60_-75_65")
  frame = report.flight()[report.last_tick - 1]
  expect not frame.is_seen and frame.guess is none
  expect moment(report, frame) == "It's past her, and out of her sight."
}

test "she's said to be watching only when she sees the ball" (ball: Vector, guess: Guess?) {
  report = report_of("arc_250_850_100_450_95_0_0")
  line = moment(report, Frame { ..report.flight()[0], ball, guess, is_seen: false })
  expect not line.contains("sees it") and not line.contains("reading it")
}

test "the story of a deflected goal in a match promises no star" {
  report = report_of("arc_-50_706_31_20_102_0_0_50")
  expect story(report) == "It changed course off a player, which no keeper can read."
}

test "the game is said to have changed just when a saved goal has other stars than today's" (
  feats: List<Feat>,
) {
  today = report_of("center_93_735_394_0_92_8_-65")
  entry = Entry { number: 1, shot: today.shot, outcome: :goal, hidden_seconds: 0.0, feats }
  is_same = feats.has(:score) and feats.has(:screen) and not feats.has(:fool)
  expect (change_since(entry, today) is none) == is_same
}

test "the note on a match says where she'll stand and why" {
  right = "right_183_705_380_290_108_90_20"
  (codes, note) = each(
    (List.filled(1, right), "she'll move 1 m that way, to the middle."),
    (List.filled(3, right), "She dived for 1.89 m right, so that's where she'll stand."),
    (
      List.filled(1, "arc_-46_701_-239_41_91_-74_-28"),
      "She hadn't dived when the kick was decided, so she'll stay at 0.50 m right.",
    ),
    (
      List.filled(1, "arc_-30_798_-464_141_98_-70_-12"),
      "she'll move 1 m that way, to 0.50 m left.",
    ),
  )
  expect match_note(play_match(codes).1).ends_with(note)
}

// The film runs on past the moment that decides a kick, and the live picture shows that too. So the
// note may speak only of what she had done by that moment.
test "the note on any kick says whether she had dived when it was decided" (
  spot: Spot,
  strike: Strike,
) {
  code = code_for(Shot { ..opening_shot(spot), strike })
  (report, note) = (report_of(code), match_note(play_match([code]).1))
  if report.flight().any(frame => frame.keeper.dive is not none) {
    expect note.starts_with("She dived for ")
  } else {
    stays = "so she'll stay at {on_the_line(spot.usual_mark)}."
    expect note == "She hadn't dived when the kick was decided, {stays}"
  }
}
