import ./coach { coach_shot, opening_shot }

test "stars belong to their spot, aren't won twice, and aren't lost by a later save" {
  var book = Scorebook()
  for shot in [coach_shot(:far), coach_shot(:far), opening_shot(:far), opening_shot(:arc)] {
    _ = book.record(Report(shot))
  }

  expect Spot.all.map(spot => stars_at(book.entries, spot)) == [0, 0, 0, 0, 0, 3]
  expect Outcome.all.map(outcome => count_of(book.entries, outcome)) == [2, 2, 0, 0]
  expect json.try_decode<Scorebook>(json.encode(book)) == book
}

test "a saved record that has a star without a goal, or a kick out of order, is refused" {
  var book = Scorebook()
  _ = book.record(Report(coach_shot(:arc)))
  (honest, forged) = each((`"outcome":"goal"`, `"outcome":"save"`), (`"number":1`, `"number":2`))
  saved = json.encode(book)
  expect saved.contains(honest) and json.try_decode<Scorebook>(saved) == book
  expect json.try_decode<Scorebook>(saved.replace(honest, forged)) is none
}
