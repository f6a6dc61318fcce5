import ../rules/coach { opening_shot }
import ../rules/report { report_of }
import ../rules/spots { Mark, Spot }
import ../rules/strike { Strike }

const size = Size2 { width: 900.0, height: 350.0 }

test "any replay ends with the horizon in the top half of her view" (
  spot: Spot,
  strike: Strike,
  match_mark: Mark?,
) {
  report = Report(Shot { ..opening_shot(spot), strike, match_mark })
  expect 0.0 < replay_camera(report, report.flight()[report.last_tick], size).horizon < 175.0
}

test "she still looks up at a high ball while it's on its way" {
  report = report_of("arc_250_850_100_450_95_0_0")
  on_its_way = report.flight()[..report.last_tick - lowering_ticks]
  for tick, frame in on_its_way {
    expect replay_camera(report, frame, size)
      == Camera.through_eye(eye_of(frame.keeper, tick), gaze_after(on_its_way[..=tick]), size)
  }

  expect on_its_way.any(frame => replay_camera(report, frame, size).horizon > 175.0)
}
