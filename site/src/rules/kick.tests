import ./capsule { Capsule }
import ./keeper_body { eye_of }
import ./link { shot_for }
import ./strike { Aim, Contact, Power }

const curler = Shot {
  spot: :arc,
  screen: Place { x: -40, z: 705 },
  strike: Strike {
    aim: Aim { x: 530, y: 200 },
    power: 108,
    contact: Contact { right: 78, above: 61 },
  },
}

fn straight(x: Int, y: Int, power: Power) -> Shot {
  Shot { spot: :arc, screen: Spot.arc.waiting_place(), strike: Strike { aim: Aim { x, y }, power } }
}

// The teammate stands `aside` centimeters from the line between the ball and the middle of the
// goal, where he's likely to hide the ball or be hit by it.
fn screened_shot(spot: Spot, depth: u8, aside: i8, strike: Strike, match_mark: Mark?) -> Shot {
  z = 700 + (spot.z - 900) * depth / 255
  wanted = Place { x: spot.x * z / spot.z + aside, z }
  Shot {
    spot,
    screen: spot.nearest_allowed(wanted) else panic("there was no place for him"),
    strike,
    match_mark,
  }
}

test "a curler from behind the screen scores, and the same strike in plain view is saved" {
  expect curler.play().outcome == :goal
  expect curler.play_unscreened().outcome == :save
}

test "a shot at the keeper is saved" { expect straight(100, 150, 120).play().outcome == :save }

test "a shot into the wall is blocked, and so is one into the teammate" {
  into_wall = straight(-260, 100, 110).play()
  expect into_wall.outcome == :block and into_wall.first_touch?.obstacle == :defender
  into_teammate = Shot { ..straight(100, 100, 110), screen: Place { x: -30, z: 700 } }.play()
  expect into_teammate.outcome == :block and into_teammate.first_touch?.obstacle == :teammate
}

test "a shot that's wide, over or off the bar is a miss" {
  expect straight(500, 150, 100).play().outcome == :miss
  expect straight(100, 400, 100).play().outcome == :miss
  off_bar = straight(-300, 256, 90).play()
  expect off_bar.outcome == :miss and off_bar.first_touch?.obstacle == :woodwork
}

// Checks that a kick ends before the limit, and with the ball in the net just when it's a goal.
fn check_ending(kick: Kick) {
  frames = kick.film.frames
  end = frames[frames.size - 1].ball
  expect frames.size < most_kick_ticks
  expect (kick.outcome == :goal) == (end.x.abs() < 3.66 and end.y < 2.44 and -1.8 < end.z < -0.11)
}

test "any kick comes to rest, and is in the net just when it's a goal" (
  spot: Spot,
  strike: Strike,
) {
  check_ending(Shot { spot, screen: spot.waiting_place(), strike }.play())
}

test "a screened or deflected ball is in the net just when it's a goal" (
  spot: Spot,
  depth: u8,
  aside: i8,
  strike: Strike,
  mark: Mark?,
) {
  check_ending(screened_shot(spot, depth, aside, strike, mark).play())
}

test "a ball that trickles to her feet doesn't go through her legs" {
  (x, y, right, above) = each((236, 21, -3, 71), (-292, 41, -64, 76), (-538, 108, -47, 87))
  strike = Strike { aim: Aim { x, y }, power: 60, contact: Contact { right, above } }
  expect Shot { spot: :far, screen: Place { x: -232, z: 842 }, strike }.play().outcome == :save
}

test "she isn't thrown by a bounce that she watches" {
  strike = Strike {
    aim: Aim { x: 245, y: 214 },
    power: 62,
    contact: Contact { right: -6, above: 81 },
  }

  expect Shot { spot: :right, screen: Place { x: 231, z: 1053 }, strike }.play().outcome == :save
}

test "two different strikes find her in the same place, until she has seen one of them" {
  screened = Shot { ..curler, screen: Place { x: -70, z: 750 } }
  one = screened.play().film.frames
  other = Shot { ..screened, strike: straight(0, 150, 90).strike }.play().film.frames
  first_seen = one.find_where(frame => frame.is_seen or other[frame.tick].is_seen) else 0
  expect first_seen > 0 and one[first_seen].ball != other[first_seen].ball
  expect one[..=first_seen].all(frame => frame.keeper == other[frame.tick].keeper)
  expect one[200].keeper != other[200].keeper
}

fn head_step(frames: [Frame], tick: Int) -> F64 {
  (eye_of(frames[tick].keeper, tick) - eye_of(frames[tick - 1].keeper, tick - 1)).length()
}

// Her head passes 5 cm a tick only by gathering speed, as she lands from her highest leaps.
fn moves_smoothly(frames: [Frame], tick: Int) -> Bool {
  step = head_step(frames, tick)
  step < 0.05 or (step < 0.052 and step - head_step(frames, tick - 1) < 0.001)
}

test "she comes down from a leap above the bar without a jump" {
  frames = shot_for("center_0_700_234_243_117_-3_-19").play().film.frames
  expect head_step(frames, 337) > 0.05
  for tick in 1..frames.size { expect moves_smoothly(frames, tick) }
}

test "in any kick, she stays in her goal and never jumps from one place to another" (
  spot: Spot,
  depth: u8,
  aside: i8,
  strike: Strike,
  mark: Mark?,
) {
  frames = screened_shot(spot, depth, aside, strike, mark).play().film.frames
  for tick in 1..frames.size {
    (before, now) = (frames[tick - 1], frames[tick])
    expect now.keeper.x.abs() < 3.66 and (now.keeper.x - before.keeper.x).abs() <= 0.01
    expect moves_smoothly(frames, tick)
    if now.guess is some(guess) { expect guess.point.length() < 1000.0 }
  }
}

test "a ball that hits two things is put down to the first, unless it goes in" {
  (code, first, last, outcome) = each(
    ("center_-39_1747_-45_156_91_32_52", Obstacle.defender, Obstacle.keeper, Outcome.block),
    ("channel_-804_1392_417_225_112_-59_-62", :teammate, :keeper, :block),
    ("arc_-91_974_15_82_91_73_67", :defender, :teammate, :block),
    ("right_600_1722_371_319_61_1_-76", :keeper, :woodwork, :save),
    ("close_157_1028_-185_77_98_-7_-91", :woodwork, :keeper, :miss),
    ("close_272_1399_-266_274_112_65_46", :woodwork, :defender, :miss),
    ("arc_-170_926_484_23_109_50_23", :woodwork, :keeper, :goal),
    ("close_-24_1280_-444_218_98_-55_10", :teammate, :woodwork, :goal),
  )
  kick = shot_for(code).play()
  expect kick.film.frames.filter_map(frame => frame.hit).last() == last
  expect kick.first_touch?.obstacle == first and kick.outcome == outcome
}

test "a film that's cut short has a touch only if it shows it" {
  shot = straight(-260, 100, 110)
  touch = shot.play().first_touch else panic("it missed the wall")
  expect shot.play_first(touch.tick).first_touch is none
  expect shot.play_first(touch.tick + 1).first_touch == touch
}

test "the ball flies freely until its first touch, and is knocked aside just there" (
  spot: Spot,
  depth: u8,
  aside: i8,
  strike: Strike,
  mark: Mark?,
) {
  kick = screened_shot(spot, depth, aside, strike, mark).play()
  var free = strike.launch(spot.ball())
  for frame in kick.film.frames {
    // From here on, the net can turn it too.
    if free.position.z < 0.06 { break }
    is_touched = kick.first_touch?.tick == frame.tick
    expect (frame.ball != free.position) == is_touched
    if is_touched { break }
    free.fly()
  }
}

test "a ball that trickles in behind her is played out, and is a goal" {
  code = each(
    "channel_-634_957_-28_217_79_79_60",
    "arc_-367_1424_-70_120_98_9_81",
    "far_-516_2720_-354_14_114_91_-2",
    "close_262_1564_376_168_63_-41_77",
  )
  kick = shot_for(code).play()
  expect kick.outcome == :goal and kick.film.frames.size < most_kick_ticks
}

test "nobody waits for a slow ball that's well wide" {
  expect shot_for("far_-368_2731_454_329_62_-61_78").play().film.frames.size < 1600
}

// The least of a function on 0 to 1 that falls and then rises, as the distance between lines does.
fn least_of(distance: fn(F64) -> F64) -> F64 {
  var low = 0.0, high = 1.0
  for _ in 0..30 {
    third = (high - low) / 3.0
    if distance(low + third) < distance(high - third) { high -= third } else { low += third }
  }

  distance(low)
}

// How far the line of sight passes outside a limb, found without the game's own geometry.
fn clearance(limb: Capsule, eye: Vector, ball: Vector) -> F64 {
  sight = ball - eye
  gap = least_of(share => {
    offset = limb.start + (limb.end - limb.start) * share - eye
    (offset - sight * (offset.dot(sight) / sight.dot(sight)).clamp(0.0, 1.0)).length()
  })

  gap - limb.radius
}

test "in any kick, she sees the ball just when a line from her head to it misses every limb" (
  spot: Spot,
  depth: u8,
  aside: i8,
  strike: Strike,
  mark: Mark?,
) {
  film = screened_shot(spot, depth, aside, strike, mark).play_first(300).film
  for tick in 0..film.frames.size by 23 {
    frame = film.frames[tick]
    head = body_of(frame.keeper, tick).limbs.first_where(limb => limb.part == :head)
      else panic("she has no head")
    eye = head.shape.end
    var least = F64.infinity()
    for body in film.outfield.at(tick) {
      for limb in body.limbs { least = min(least, clearance(limb.shape, eye, frame.ball)) }
    }

    if least < -0.0001 or frame.ball.z <= eye.z { expect not frame.is_seen }
    if least > 0.0001 and frame.ball.z > eye.z { expect frame.is_seen }
  }
}

test "a ball that pops up off the frame is played out, and is a goal if it drops in" {
  code = each(
    "center_88_734_-330_211_98_8_-9",
    "arc_-1_718_-326_140_78_10_-37",
    "center_60_727_312_198_115_14_-15",
    "right_573_1663_326_209_74_1_-8",
  )
  kick = shot_for(code).play()
  expect kick.first_touch?.obstacle == :woodwork and kick.outcome == :goal
}
