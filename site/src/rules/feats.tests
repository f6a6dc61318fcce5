import ./coach { coach_shot, opening_shot }
import ./kick { Shot }
import ./referee { Obstacle, Outcome }
import ./report { report_of }
import ./spots { Spot }
import ./strike { Aim, Strike }

test "every star can be won, by the coach's shot" {
  spot = each(Spot.all)
  shot = coach_shot(spot)
  expect spot.allows(shot.screen)
  expect feats_of(Report(shot)) == [:score, :screen, :fool]
}

test "a goal that needed no screen and no curl earns just the first star" {
  shot = Shot { ..opening_shot(:arc), strike: Strike { aim: Aim { x: -335, y: 222 }, power: 88 } }
  expect feats_of(Report(shot)) == [:score]
}

test "her guess is measured from where a slow goal first met the line, and not where it rolled to" {
  report = report_of("close_-21_751_-443_112_105_-71_-69")
  expect feats_of(report) == [:score]
}

test "a goal off the frame or the keeper is measured from where it was going untouched" {
  (code, centimeters, feats) = each(
    ("arc_-74_741_364_32_103_0_0", 1.0, "score"),
    ("channel_-486_799_422_35_102_44_-56", 82.0, "score screen fool"),
    ("center_93_735_394_0_92_8_-65", 58.0, "score screen"),
    ("arc_250_850_-328_355_110_-68_57", 78.0, "score fool"),
    ("channel_-446_704_-249_336_73_-76_-21", 3.0, "score screen"),
  )
  report = report_of(code)
  expect report.kick.outcome == :goal
  expect report.kick.first_touch?.obstacle is some(:woodwork | :keeper)
  expect report.guess_error() is some(error) and (error * 100.0).round() == centimeters
  expect feats_of(report).map(feat => feat.name).join(" ") == feats
}

test "a goal off the teammate or a defender wins only Score, and has no figure for her guess" {
  (code, obstacle, unscreened) = each(
    ("arc_-50_706_31_20_102_0_0", Obstacle.teammate, Outcome.save),
    ("arc_-115_998_-233_351_119_-7_93", Obstacle.defender, Outcome.goal),
  )
  report = report_of(code)
  expect report.kick.outcome == :goal and report.kick.first_touch?.obstacle == obstacle
  expect feats_of(report) == [:score]
  expect report.guess_error() is none and report.unscreened_outcome == unscreened
}

test "a match goal wins no stars" {
  shot = coach_shot(each(Spot.all))
  report = Report(Shot { ..shot, match_mark: shot.spot.usual_mark })
  expect report.kick.film.frames == shot.play().film.frames
  expect report.kick.outcome == :goal and feats_of(report) == []
}
