import ./keeper_body { body_of }

fn guess_at(x: F64, y: F64, arrival_seconds: F64) -> Guess {
  Guess { point: Vector { x, y }, arrival_seconds, doubt: 0.2 }
}

// The keeper after a second and a half of holding one guess.
fn after_holding(guess: Guess?) -> Keeper {
  var keeper = Keeper(0.0)
  for tick in 0..360 { keeper.react(guess, tick) }
  keeper
}

test "with no guess, she doesn't move" {
  keeper = after_holding(none)
  expect keeper.x == 0.0 and keeper.dive is none
}

test "she shuffles across while she waits, and times her dive to meet the ball" {
  keeper = after_holding(guess_at(3.0, 2.0, 1.2))
  dive = keeper.dive else panic("she didn't dive")

  // She goes at about 0.6 s, after 0.35 m of speeding up and 0.63 m at full speed.
  expect keeper.x.is_near(0.98, 0.02)
  expect (seconds(dive.tick) + dive.duration).is_near(1.2, 0.005)
  expect dive.hands.x.is_near(3.0, 0.001) and dive.hands.y.is_near(2.0, 0.001)
}

test "with no time to spare she goes at once, and reaches only so far" {
  dive = after_holding(guess_at(-3.5, 1.1, 0.4)).dive else panic("she didn't dive")
  expect dive.tick == 0 and dive.hands.x.is_near(-2.7, 0.001)
}

test "she leaves a ball that she expects to go well wide or over" {
  expect after_holding(guess_at(4.2, 1.0, 1.0)).dive is none
  expect after_holding(guess_at(0.0, 3.0, 1.0)).dive is none
  expect after_holding(guess_at(3.9, 1.0, 1.0)).dive is not none
}

test "given time, her body is in the way of a ball wherever she guessed it" {
  for across in -14..=14 {
    for height in 0..=9 {
      point = Vector { x: F64(across) * 0.25, y: 0.11 + F64(height) * 0.245 }
      keeper = after_holding(guess_at(point.x, point.y, 1.25))
      (front, back) = (point + Vector { z: 1.0 }, point - Vector { z: 1.0 })
      expect body_of(keeper, 300).limbs.any(limb => {
        var widened = limb.shape
        widened.radius += 0.11
        widened.is_between(front, back)
      })
    }
  }
}

test "as her dive ends, both gloves are at her guess" {
  for across in -10..=10 {
    for height in 0..=9 {
      point = Vector { x: F64(across) * 0.3, y: 0.2 + F64(height) * 0.225, z: keeper_z }
      keeper = after_holding(guess_at(point.x, point.y, 1.25))
      gloves = body_of(keeper, 301).limbs.filter(limb => limb.part == :hand)
      expect gloves.size == 2
      for glove in gloves {
        gap = (glove.shape.start - point).length()

        // Her hips can't go through the grass, so her gloves only just touch the lowest balls.
        expect if height == 0 { gap < glove.shape.radius + 0.11 } else { gap.is_near(0.09, 0.005) }
      }
    }
  }
}

test "for a guess that's right at her hands, they stay where they are" {
  offset = each(0.0, 1e-200, 0.0005)
  hands = Keeper(0.0).plan(guess_at(offset, 1.1, 0.3), 0).hands
  expect (hands - Vector { x: offset, y: 1.1, z: 0.25 }).length() < 1e-9
}
