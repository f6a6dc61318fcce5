import ./coach { coach_shot, opening_shot }
import ./feats { feats_of }
import ./link { coach_code, shot_for }
import ./spots { Place, Spot }
import ./strike { Aim, Strike }

pub fn report_of(code: Str) -> Report { Report(shot_for(code)) }

fn straight(x: Int, y: Int) -> Report {
  Report(Shot { ..opening_shot(:arc), strike: Strike { aim: Aim { x, y }, power: 100 } })
}

test "the shot that a spot opens with is saved" {
  expect Report(opening_shot(each(Spot.all))).kick.outcome == :save
}

test "a straight shot in plain view is never hidden, and she guesses it well" {
  report = straight(200, 150)

  // It's 21.6 m, starting at 27.8 m/s and slowing by nearly a quarter.
  expect report.flight_seconds().is_near(0.89, 0.03)
  expect report.hidden_seconds() == 0.0 and report.stretches_of(:hidden).is_empty()
  expect report.destination is some(point) and (point - Vector { x: 2.0, y: 1.5 }).length() < 0.1
  expect report.guess_error() is some(error) and error < 0.1
  expect feats_of(report).is_empty()
}

test "a blocked shot ends at the wall, and never arrives" {
  report = straight(-260, 100)
  expect report.flight_seconds().is_near(0.34, 0.02)
  expect report.destination is none and report.goal_point is none and report.guess_error() is none
}

test "the hidden stretches cover the hidden ticks and no others" (spot: Spot, strike: Strike) {
  report = Report(Shot { ..coach_shot(spot), strike })
  stretches = report.stretches_of(:hidden)
  for frame in report.kick.film.frames[..report.last_tick] {
    expect is_hidden(frame) == stretches.any(((start, end)) => start <= frame.tick < end)
  }

  expect seconds(stretches.sum(((start, end)) => end - start)) == report.hidden_seconds()
}

test "a report's film starts from its own shot, and its comparison leaves only the screen out" {
  shot = coach_shot(each(Spot.all))
  report = Report(shot)
  start = report.kick.film.frames[0]
  expect start.ball == Vector { x: F64(shot.spot.x) / 100.0, y: 0.11, z: F64(shot.spot.z) / 100.0 }
  expect start.keeper.x == [0.5, -1.0, 0.7, 0.4, -1.3, 0.1][Int(shot.spot)]

  players = report.kick.film.outfield.at(50)
  teammates = players.filter(body => body.role == :teammate)
  expect teammates.map(body => Place.under(body.pose.hips)) == [shot.screen]
  expect shot.play_unscreened().film.outfield.at(50)
    == players.filter(body => body.role == :defender)
}

test "a goal that dawdles on the line isn't called until it's about to be over" {
  report = report_of("close_262_1564_376_168_63_-41_77")
  frames = report.kick.film.frames
  expect report.kick.outcome == :goal and frames[report.last_tick - 240].ball.z < 0.0
  expect frames[report.last_tick + 23].ball.z >= -0.11
    and frames[report.last_tick + 24].ball.z < -0.11
}

test "a ball that she saves just as it's about to bounce was going where she guessed" {
  code = each("channel_-963_1330_302_145_72_-5_50", "right_409_948_-234_298_65_19_19")
  report = report_of(code)
  expect report.kick.outcome == :save and report.hidden_seconds() == 0.0
  expect report.destination is some(point) and 0.11 <= point.y < 0.7
  expect report.guess_error() is some(error) and error < 0.2
}

test "the untouched arrival is where a ball that meets nothing does reach the line" (
  spot: Spot,
  strike: Strike,
) {
  shot = Shot { ..coach_shot(spot), strike }
  frames = shot.play().film.frames
  at_line = frames.find_where(frame => frame.ball.z <= 0.0) else return
  if frames[..=at_line].any(frame => frame.hit is not none) { return }

  // The net begins just before the line, so it may touch a ball that's passing close to the frame.
  ball = frames[at_line].ball
  if 3.5 < ball.x.abs() < 3.9 or 2.3 < ball.y < 2.7 { return }
  expect untouched_arrival(shot) == Vector { ..ball, z: 0.0 }
}

test "a match kick is played from its mark, with the screen and without it" {
  report = report_of("{coach_code}_150")
  for kick in [report.kick, report.shot.play_unscreened(), report.shot.play_first(1)] {
    expect kick.film.frames[0].keeper.x == 1.5
  }

  expect report.kick.outcome == :save and report.hidden_seconds() == 0.0
}
