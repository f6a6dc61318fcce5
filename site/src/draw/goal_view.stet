// The goal from behind the net, so that left and right are the keeper's, with her guess drawn on
// it.
import browser
import ../rules/ball { ball_radius }
import ../rules/film { Frame }
import ../rules/keeper { Dive }
import ../rules/keeper_body { body_of }
import ../rules/referee { goal_half_width, goal_height }
import ../rules/report { GuessGap, Report }
import ../rules/sight { sight_of }
import ../rules/vector { Vector }
import ../wording { distance }
import ./brush { Brush, Feature, dive_color, keeper_color, sight_color }
import ./camera { Camera, Pixel, Size2 }
import ./net { draw_woodwork }
import ./players { draw_ball, draw_body }

// From this far back there's hardly any perspective, so the goal is drawn to scale.
const viewing_distance = 200.0

pub fn goal_camera(size: Size2) -> Camera {
  scale = min(size.width / 10.0, size.height / 3.5)
  Camera {
    position: Vector { z: -viewing_distance },
    forward: Vector { z: 1.0 },
    focal: scale * viewing_distance,
    center_x: size.width / 2.0,
    horizon: size.height - 0.25 * scale,
  }
}

pub fn draw_guesses(brush: Brush, report: Report, frame: Frame) {
  camera = goal_camera(brush.size)
  draw_backdrop(brush, camera)
  draw_body(brush, camera, body_of(frame.keeper, frame.tick), 0)

  // The keeper is dimmed so that her guess stands out.
  brush.wash("rgb(10 17 32 / 0.3)", "rgb(10 17 32 / 0.3)")
  draw_woodwork(brush, camera)
  guesses = report.flight()[..=frame.tick].filter_map(earlier => earlier.guess)
  brush.line(guesses.map(guess => pinned(brush, camera, guess.point)), keeper_color, 2.0)
  if guesses.first() is some(first) {
    brush.disc(pinned(brush, camera, first.point), 3.5, keeper_color)
  }

  // The replay ends with the ball where it went in, or else where it was going.
  ending = if report.goal_point is none { report.destination } else { report.goal_point }
  if frame.tick == report.last_tick and ending is some(ball) {
    draw_ending(brush, camera, report, ball)
  } else {
    draw_guess(brush, camera, frame)
    draw_dive(brush, camera, frame.keeper.dive)
  }
}

fn draw_ending(brush: Brush, camera: Camera, report: Report, ball: Vector) {
  measured = report.guess_gap()
  if measured is some(gap) {
    ends = [gap.guess, gap.destination].map(point => pinned(brush, camera, point))
    brush.dashed_line(ends, "#ffffff", 1.5)
  }

  if report.diverted_from() is some(point) { ring_destination(brush, camera, point) }
  draw_dive(brush, camera, report.dive)
  at = pinned(brush, camera, ball)
  draw_ball(brush, at, ball_size(at))
  if measured is some(gap) { label_guess_gap(brush, camera, gap, at) }
}

// A cross shows the guess that she has dived on, if any.
fn draw_dive(brush: Brush, camera: Camera, dive: Dive?) {
  at = pinned(brush, camera, dive?.guess.point else return)
  brush.cross(at, 6.0, "#0a1120", 6.0)
  brush.cross(at, 6.0, dive_color, 3.0)
}

fn ball_size(at: Pixel) -> F64 { max(at.scale * ball_radius, 5.0) }

// The ring is wide enough to show around the cross of a guess that was right.
fn ring_destination(brush: Brush, camera: Camera, point: Vector) {
  at = pinned(brush, camera, point)
  brush.ring(at, ball_size(at) + 6.0, "#0a1120", 5.0)
  brush.ring(at, ball_size(at) + 6.0, "#ffffff", 2.0)
}

// A point that's outside the picture is drawn at its edge.
fn pinned(brush: Brush, camera: Camera, point: Vector) -> Pixel {
  at = camera.project(point) else panic("the goal line is in front of this camera")
  Pixel { ..at, x: max(min(at.x, brush.size.width - 8.0), 8.0), y: max(at.y, 8.0) }
}

fn draw_backdrop(brush: Brush, camera: Camera) {
  brush.wash("#0a1120", "#111d33")
  brush.pen.fill_style = "#17532f"
  brush.pen.fill_rect(0, camera.horizon, brush.size.width, brush.size.height)
  corner = Vector { x: -goal_half_width }
  (across, upward) = (Vector { x: goal_half_width * 2.0 }, Vector { y: goal_height })
  for (side, cord, count) in [(across, upward, 24), (upward, across, 8)] {
    for i in 1..count {
      start = corner + side * (F64(i) / F64(count))
      brush.line(camera.outline([start, start + cord]), "rgb(255 255 255 / 0.1)", 1.0)
    }
  }
}

// The circle is as wide as her doubt.
fn draw_guess(brush: Brush, camera: Camera, frame: Frame) {
  color = sight_color(sight_of(frame))
  guess = frame.guess else return brush.label(
    "no guess",
    pinned(brush, camera, Vector { y: 2.85 }),
    color,
    height: 13.0,
  )

  at = pinned(brush, camera, guess.point)
  radius = guess.doubt * at.scale
  brush.disc(at, radius, "{color}2e")
  brush.ring(at, radius, color, 2.0)
  brush.disc(at, 4.5, color)
  brush.label("her guess", at.moved(0.0, -radius - 10.0), color)
}

// The figure is drawn last, so that nothing covers it. It goes above what it measures, unless it
// would hide that or the ball there.
fn label_guess_gap(brush: Brush, camera: Camera, gap: GuessGap, ball: Pixel) {
  (guessed, actual) = (pinned(brush, camera, gap.guess), pinned(brush, camera, gap.destination))
  clearance = ball_size(ball) + 17.0
  above = Pixel { x: (guessed.x + actual.x) / 2.0, y: min(guessed.y, actual.y) - clearance }
  below = Pixel { ..above, y: max(guessed.y, actual.y) + clearance }
  features = [guessed, actual, ball].map(at => Feature { at, radius: ball_size(at) + 3.0 })
  places = [above, below, above.moved(80.0, 0.0), above.moved(-80.0, 0.0)]
  brush.label_at_best("{distance(gap.length())} out", places, features, "#ffffff", height: 13.0)
}
