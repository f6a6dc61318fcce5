// Reads the drawings back, mostly for the coach's curler on the first spot. It's hidden from tick 1
// to tick 61, she dives at tick 89, and it crosses the line at tick 236.
import test_tabs { BoundingBox, BrowserTab, css }
import ./draw/brush { hidden_color, keeper_color, past_color, player_color }
import ./draw/camera { Camera }
import ./draw/plan_view { Plan }
import ./helpers {
  kick_and_watch, on_goal, on_pitch, on_plan, open_game, open_setup, set_up_curler, shows, size_of,
  text_of, watch_to_end,
}
import ./rules/coach { coach_shot }
import ./rules/keeper { Keeper }
import ./rules/keeper_body { eye_of }
import ./rules/link { coach_code }
import ./rules/report { report_of }
import ./rules/sight { sight_of }
import ./rules/vector { Vector }

with test_tabs

fn ball_at(tick: Int) -> Vector { coach_shot(:arc).play().film.frames[tick].ball }

fn replay_at(tick: Int) -> BrowserTab {
  tab = open_game()
  set_up_curler(tab)
  kick_and_watch(tab)
  tab.type("Moment of the flight", "{tick}")
  tab
}

// Whether there's white on the goal's picture, near the middle of the line between two points.
fn has_dashes(tab: BrowserTab, from: Vector, to: Vector) -> Bool {
  shares = List.filled_by(20, i => 0.35 + F64(i) / 100.0)
  shares.any(share => shows(tab, "#guess", on_goal(tab, from.toward(to, share)), "#ffffff"))
}

test "the guide and the plan are violet where the ball will be hidden, and yellow after that" {
  tab = open_game()
  set_up_curler(tab)
  for (tick, color) in [(30, hidden_color), (70, keeper_color)] {
    expect shows(tab, "#pitch", on_pitch(tab, :arc, ball_at(tick)), color)
    expect shows(tab, "#plan", on_plan(tab, :arc, ball_at(tick)), color)
  }
}

test "the guide's first dot, which a hint speaks of, is the ball at tick 5" {
  set_time_limit(2m)
  (code, color) = each(
    ("channel_-559_850_321_62_116_0_0", hidden_color),
    ("far_-169_733_50_38_119_72_-25", keeper_color),
  )
  (tab, report) = (open_setup(code), report_of(code))

  // The last kick's dashes run through the middle of each dot.
  at = on_pitch(tab, report.shot.spot, report.flight()[5].ball)
  expect shows(tab, "#pitch", at.moved(1.5, 1.5), color)
}

test "the replay's plan has the flight so far, in the same colors" {
  tab = replay_at(160)
  plan = Plan(:arc, size_of(tab, "#flight"))
  expect shows(tab, "#flight", plan.pixel(ball_at(30)), hidden_color)
  expect shows(tab, "#flight", plan.pixel(ball_at(150)), keeper_color)
  expect not shows(tab, "#flight", plan.pixel(ball_at(190)), keeper_color)
}

test "the timeline shows the hidden stretch and the dive at their ticks" {
  tab = replay_at(0)
  track = tab.bounding_box(css(".track"))
  (stretch, dive) = (tab.bounding_box(css(".track .hidden")), tab.bounding_box(css(".dive")))
  per_tick = track.width / 236.0
  expect (stretch.x - track.x).is_near(per_tick, 1.0)
    and stretch.width.is_near(61.0 * per_tick, 1.0)
  expect (dive.x - track.x).is_near(89.0 * per_tick, 1.0)
}

test "the goal shows the guess that she has at the time, and not the truth" {
  tab = replay_at(125)
  guess = coach_shot(:arc).play().film.frames[125].guess else panic("she had no guess")
  expect shows(tab, "#guess", on_goal(tab, guess.point).moved(0.0, 2.5), keeper_color)
  expect not shows(tab, "#guess", on_goal(tab, ball_at(236)), keeper_color)
}

test "a goal off the post is ringed at the post, and its ball is drawn where it crossed" {
  code = "arc_-74_741_364_32_103_0_0"
  (tab, ball) = (watch_to_end(code), Vector { x: 1.88, y: 0.21 })
  post = report_of(code).destination else panic("it has no destination")
  expect (post - Vector { x: 3.64, y: 0.32 }).length() < 0.05
  ring = on_goal(tab, post)
  expect shows(tab, "#guess", ring.moved(ring.scale * 0.11 + 6.0, 0.0), "#ffffff")
  expect shows(tab, "#guess", on_goal(tab, ball).moved(-4.5, 0.0), "#ffffff")
  expect not has_dashes(tab, post, ball)
  expect text_of(tab, ".guess .legend li").ends_with("the ball | where it was going")
}

test "the dashed line runs from her guess to where a goal off the frame was going" {
  code = "center_93_735_394_0_92_8_-65"
  (tab, report) = (watch_to_end(code), report_of(code))
  (some(dive), some(destination), some(goal_point)) =
    (report.dive, report.destination, report.goal_point) else panic("it has no figure")
  expect has_dashes(tab, dive.guess.point, destination)
  expect not has_dashes(tab, dive.guess.point, goal_point)
}

test "a goal off the teammate has its ball where it crossed, with no dashed line or ring" {
  code = "arc_-50_706_31_20_102_0_0"
  (tab, report) = (watch_to_end(code), report_of(code))
  (some(dive), some(goal_point)) = (report.dive, report.goal_point) else panic("she didn't dive")
  expect shows(tab, "#guess", on_goal(tab, goal_point).moved(-4.5, 0.0), "#ffffff")
  expect not has_dashes(tab, dive.guess.point, goal_point)
  expect text_of(tab, ".guess .legend li").ends_with("the ball")
}

test "a ball that's behind her is neither seen nor hidden, on the plan or the timeline" {
  code = "center_93_735_394_0_92_8_-65"
  (tab, report) = (watch_to_end(code), report_of(code))
  expect tab.texts(css(".debrief dd"))[0] == "0.37 s of 2.16 s"
  at = Plan(:center, size_of(tab, "#flight")).pixel(report.flight()[480].ball)
  expect not shows(tab, "#flight", at, keeper_color) and not shows(tab, "#flight", at, hidden_color)
  expect shows(tab, "#flight", at, past_color)

  (track, past) = (tab.bounding_box(css(".track")), tab.bounding_box(css(".track .past")))
  expect ((past.x - track.x) / track.width * 2.16).is_near(1.28, 0.01)
  expect (past.x + past.width).is_near(track.x + track.width, 1.0)
  expect text_of(tab, ".timeline .legend li") == "seen | hidden | past her"
}

fn boxes_of(tab: BrowserTab, selector: Str) -> List<BoundingBox> {
  if tab.count(css(selector)) == 0 { [] } else { tab.bounding_boxes(css(selector)) }
}

// Whether one of the timeline's stretches covers the middle of a tick.
fn covers(stretches: [BoundingBox], track: BoundingBox, tick: Int, last_tick: Int) -> Bool {
  x = track.x + track.width * (F64(tick) + 0.5) / F64(last_tick)
  stretches.any(it => it.x <= x < it.x + it.width)
}

// The track is the color of a seen moment wherever no stretch covers it.
test "the timeline and the caption show a moment as seen just when she saw the ball" {
  set_time_limit(2m)
  code = each(
    coach_code,
    "center_93_735_394_0_92_8_-65",
    "far_-313_827_125_321_60_-75_65",
    "close_262_1564_376_168_63_-41_77",
    "arc_250_850_-260_100_110_0_0",
  )
  (tab, report) = (watch_to_end(code), report_of(code))
  track = tab.bounding_box(css(".track"))
  (hidden, past) = (boxes_of(tab, ".track .hidden"), boxes_of(tab, ".track .past"))
  frames = report.flight()
  for tick, frame in frames[..report.last_tick] {
    (is_lost, is_behind) = (not frame.is_seen, frame.ball.z <= 0.25)
    expect covers(hidden, track, tick, report.last_tick) == (is_lost and not is_behind)
    expect covers(past, track, tick, report.last_tick) == (is_lost and is_behind)

    // The caption is read whenever it should change.
    if tick > 0 and sight_of(frames[tick - 1]) == sight_of(frame) { continue }
    tab.type("Moment of the flight", "{tick}")
    expect tab.count(css("#moment.hidden")) == if is_lost and not is_behind { 1 } else { 0 }
    expect tab.count(css("#moment.past")) == if is_lost and is_behind { 1 } else { 0 }
  }
}

test "her guess is drawn in the color for past her once the ball is behind her" {
  code = "arc_-74_741_364_32_103_0_0"
  (tab, report) = (watch_to_end(code), report_of(code))
  frame = report.flight()[report.last_tick - 1]
  guess = frame.guess else panic("she had no guess")
  tab.type("Moment of the flight", "{frame.tick}")
  at = on_goal(tab, guess.point)
  expect shows(tab, "#guess", at.moved(guess.doubt * at.scale, 0.0), past_color)
}

// How red the pitch is at her chest and the plan at her feet, if she stands `x` meters along.
fn redness_at(tab: BrowserTab, x: F64) -> List<Int> {
  chest = on_pitch(tab, :arc, Vector { x, y: 1.15, z: 0.25 })
  feet = on_plan(tab, :arc, Vector { x, z: 0.25 })
  [tab.color_at(css("#pitch"), chest.x, chest.y).r, tab.color_at(css("#plan"), feet.x, feet.y).r]
}

// Whether her view has the teammate's shirt where it would be if she stood `x` meters along.
fn sees_teammate_from(tab: BrowserTab, x: F64) -> Bool {
  camera = Camera.through_eye(eye_of(Keeper(x), 0), ball_at(0), size_of(tab, "#peek"))
  shirt = camera.project(Vector { x: -0.4, y: 1.22, z: 7.0 }) else panic("he's behind her")
  shows(tab, "#peek", shirt, player_color)
}

test "every picture has her on the coming kick's mark, and her usual one is faint" {
  set_time_limit(2m)
  tab = open_game()
  tab.click("Match")
  set_up_curler(tab)
  expect redness_at(tab, 0.5).all(red => red > 230) and redness_at(tab, 1.5).all(red => red < 90)
  expect sees_teammate_from(tab, 0.5) and not sees_teammate_from(tab, 1.5)
  expect shows(tab, "#pitch", on_pitch(tab, :arc, ball_at(30)), hidden_color)

  kick_and_watch(tab)
  tab.click("Next kick")
  expect redness_at(tab, 1.5).all(red => red > 230)
  expect redness_at(tab, 0.5).all(red => 90 < red < 190)
  expect sees_teammate_from(tab, 1.5) and not sees_teammate_from(tab, 0.5)

  // The last kick's dashes run through the middle of each dot.
  expect shows(tab, "#pitch", on_pitch(tab, :arc, ball_at(30)).moved(2.0, 0.5), keeper_color)

  tab.click("Practice")
  expect redness_at(tab, 0.5).all(red => red > 230) and redness_at(tab, 1.5).all(red => red < 90)
}

test "after a high ball, at least a third of her last view is grass" {
  set_time_limit(2m)
  tab = watch_to_end(each("center_93_735_394_0_92_8_-65", "arc_250_850_100_450_95_0_0"))
  for (width, height) in [(1280, 760), (844, 390), (390, 800)] {
    tab.resize(width, height)
    size = size_of(tab, "#eyes")
    colors = List.filled_by(60, i => {
      (across, down) = ((F64(i % 6) + 0.5) / 6.0, (F64(i / 6) + 0.5) / 10.0)
      tab.color_at(css("#eyes"), size.width * across, size.height * down)
    })

    expect colors.count(color => color.g > color.r + 20 and color.g > color.b + 20) >= 20
  }
}

test "in a low picture, the figure for a high ball leaves the ball in view" {
  set_time_limit(2m)
  code = "arc_-89_850_-304_244_81_29_-15"
  (tab, ball) = (watch_to_end(code), report_of(code).destination else panic("it never arrived"))
  tab.resize(568, 320)

  // The ball is white but for its dark panels. Under the figure, only the letters would be light.
  around = List.filled_by(12, i => on_goal(tab, ball).moved(F64(i).cos() * 3.0, F64(i).sin() * 3.0))
  expect around.count(at => tab.color_at(css("#guess"), at.x, at.y).b > 128) >= 7
}
