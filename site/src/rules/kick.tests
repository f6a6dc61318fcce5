import ./strike { Aim, Contact, Power }

const curler = Shot {
  spot: :arc,
  screen: Place { x: -40, z: 705 },
  strike: Strike {
    aim: Aim { x: 530, y: 200 },
    power: 108,
    contact: Contact { right: 78, above: 61 },
  },
}

fn straight(x: Int, y: Int, power: Power) -> Shot {
  Shot { spot: :arc, screen: Spot.arc.waiting_place(), strike: Strike { aim: Aim { x, y }, power } }
}

test "a curler from behind the screen scores, and the same strike in plain view is saved" {
  expect curler.play().outcome == :goal
  expect curler.play_unscreened().outcome == :save
}

test "a shot at the keeper is saved" { expect straight(100, 150, 120).play().outcome == :save }

test "a shot into the wall is blocked, and so is one into the teammate" {
  into_wall = straight(-260, 100, 110).play()
  expect into_wall.outcome == :block and into_wall.first_touch?.obstacle == :defender
  into_teammate = Shot { ..straight(100, 100, 110), screen: Place { x: -30, z: 700 } }.play()
  expect into_teammate.outcome == :block and into_teammate.first_touch?.obstacle == :teammate
}

test "a shot that's wide, over or off the bar is a miss" {
  expect straight(500, 150, 100).play().outcome == :miss
  expect straight(100, 400, 100).play().outcome == :miss
  off_bar = straight(-300, 256, 90).play()
  expect off_bar.outcome == :miss and off_bar.first_touch?.obstacle == :woodwork
}

test "any kick comes to rest, and is in the net just when it's a goal" (
  spot: Spot,
  strike: Strike,
) {
  kick = Shot { spot, screen: spot.waiting_place(), strike }.play()
  frames = kick.film.frames
  end = frames[frames.size - 1].ball
  expect frames.size < most_ticks
  expect (kick.outcome == :goal) == (end.x.abs() < 3.66 and end.y < 2.44 and -1.8 < end.z < -0.11)
}

test "a ball that trickles to her feet doesn't go through her legs" {
  (x, y, right, above) = each((236, 21, -3, 71), (-292, 41, -64, 76), (-538, 108, -47, 87))
  strike = Strike { aim: Aim { x, y }, power: 60, contact: Contact { right, above } }
  expect Shot { spot: :far, screen: Place { x: -232, z: 842 }, strike }.play().outcome == :save
}

test "she isn't thrown by a bounce that she watches" {
  strike = Strike {
    aim: Aim { x: 245, y: 214 },
    power: 62,
    contact: Contact { right: -6, above: 81 },
  }

  expect Shot { spot: :right, screen: Place { x: 231, z: 1053 }, strike }.play().outcome == :save
}
