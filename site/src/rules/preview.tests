import ./coach { coach_shot }
import ./spots { Spot }
import ./strike { Strike }

test "the preview is the start of the real kick, up to any touch" (spot: Spot, strike: Strike) {
  shot = Shot { ..coach_shot(spot), strike }
  (kick, preview) = (shot.play(), preview_of(shot))
  expect preview.size > 10 and preview == kick.film.frames[..preview.size]
  if kick.first_touch is some(touch) { expect preview.size <= touch.tick }
}

test "it gives away no more than three fifths of the way" (spot: Spot) {
  preview = preview_of(coach_shot(spot))
  expect 0.4 <= preview[preview.size - 1].ball.z / spot.ball().z < 0.41
}
