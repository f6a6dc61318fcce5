import ./coach { coach_shot }
import ./spots { Spot }
import ./strike { Strike }

test "the preview matches the real kick, up to her first sight of it" (spot: Spot, strike: Strike) {
  shot = Shot { ..coach_shot(spot), strike }
  frames = shot.play().film.frames
  preview = preview_of(shot)
  first_sight = preview.find_where(sighting => sighting.is_seen) else preview.size
  for tick, sighting in preview {
    expect sighting.ball == frames[tick].ball
    if tick <= first_sight { expect sighting.is_seen == frames[tick].is_seen }
  }
}

test "it gives away no more than three fifths of the way" (spot: Spot) {
  preview = preview_of(coach_shot(spot))
  expect 0.4 <= preview[preview.size - 1].ball.z / spot.ball().z < 0.41
}
