fn through(x: F64, y: F64, depth: F64) -> List<Vector> {
  [Vector { x, y, z: 1.0 }, Vector { x, y, z: -depth }]
}

test "a ball that's only mostly over the line isn't a goal" {
  expect judge(through(0.0, 1.0, 0.109), none) == :miss
  expect judge(through(0.0, 1.0, 0.111), none) == :goal
}

test "the whole ball has to be between the posts and under the bar" {
  side = each(-1.0, 1.0)
  expect judge(through(side * 3.54, 2.32, 0.2), none) == :goal
  expect judge(through(side * 3.56, 2.32, 0.2), none) == :miss
  expect judge(through(side * 3.54, 2.34, 0.2), none) == :miss
}

test "a ball that goes out and then curls in behind the goal isn't a goal" {
  expect judge(through(4.0, 1.0, 0.2) + through(3.0, 1.0, 1.0), none) == :miss
}

test "a ball that goes in is a goal, whatever it touched" (touch: Obstacle?) {
  expect judge(through(0.0, 1.0, 0.2), touch) == :goal
}

test "any other kick is put down to what it hit first" {
  wide = through(5.0, 1.0, 0.2)
  expect judge(wide, :keeper) == :save
  expect judge(wide, :defender) == :block
  expect judge(wide, :teammate) == :block
  expect judge(wide, :woodwork) == :miss
  expect judge([], none) == :miss
}

test "the first touch is the earliest, and there's none once the ball has been out of play" {
  path = [2.0, 1.0, -0.1, -0.12, 0.1].map(z => Vector { z })
  expect find_first_touch(path, [none, :defender, :keeper, none, none])
    == Touch { tick: 1, obstacle: :defender }
  expect find_first_touch(path, [none, none, none, :woodwork, :keeper])
    == Touch { tick: 3, obstacle: :woodwork }
  expect find_first_touch(path, [none, none, none, none, :keeper]) is none
  expect find_first_touch([], []) is none
}
