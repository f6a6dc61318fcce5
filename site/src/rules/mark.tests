test "she moves a meter toward her guess, or to it, and no wider than 2.5 m" {
  expect next_mark(50, 392) == 150 and next_mark(50, -300) == -50
  expect next_mark(100, 189) == 189 and next_mark(189, 170) == 170
  expect next_mark(200, 330) == 250 and next_mark(-250, -400) == -250
  expect next_mark(150, none) == 150
}

test "her mark is that of a keeper who walks a centimeter at a time" (
  spot: Spot,
  guesses: List<Coordinate?>,
) {
  var mark: Int = spot.usual_mark
  for guess in guesses {
    x = guess else continue
    for _ in 0..100 {
      if mark < x and mark < 250 { mark += 1 } else if mark > x and mark > -250 { mark -= 1 }
    }
  }

  expect mark_after(spot, guesses) == mark
}
