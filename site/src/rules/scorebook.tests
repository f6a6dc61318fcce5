import ./coach { coach_shot, opening_shot }

const noon = Moment.from_ms(1_800_000_000_000)

test "stars belong to their spot, aren't won twice, and aren't lost by a later save" {
  shots = [coach_shot(:far), coach_shot(:far), opening_shot(:far), opening_shot(:arc)]
  kicks = shots.map(shot => SavedKick(Report(shot), 1, noon, []))
  book = Scorebook().followed_by(kicks)
  expect Spot.all.map(spot => stars_at(book.entries, spot)) == [0, 0, 0, 0, 0, 3]
  expect Outcome.all.map(outcome => count_of(book.entries, outcome)) == [2, 2, 0, 0]
  expect json.try_decode<Scorebook>(json.encode(book)) == book
  expect json.try_decode<List<SavedKick>>(json.encode(kicks)) == kicks
}

test "a saved record that has a star without a goal, or a kick out of order, is refused" {
  book = Scorebook().followed_by([SavedKick(Report(coach_shot(:arc)), 1, noon, [])])
  (honest, forged) = each((`"outcome":"goal"`, `"outcome":"save"`), (`"number":1`, `"number":2`))
  saved = json.encode(book)
  expect saved.contains(honest) and json.try_decode<Scorebook>(saved) == book
  expect json.try_decode<Scorebook>(saved.replace(honest, forged)) is none
}

test "a saved kick that has a star without a goal is refused" {
  saved = json.encode(SavedKick(Report(coach_shot(:arc)), 1, noon, []))
  expect json.try_decode<SavedKick>(saved) is not none
  expect json.try_decode<SavedKick>(saved.replace(`"outcome":"goal"`, `"outcome":"save"`)) is none
}

test "kicks are listed as they were taken, even if the clock stops or is put back" {
  var kicks = List<SavedKick>()
  for (spot, now) in [
    (Spot.far, noon),
    (Spot.arc, noon),
    (Spot.close, noon - 1h),
    (Spot.right, noon + 1s),
  ] {
    kicks.insert(0, SavedKick(Report(opening_shot(spot)), 1, now, kicks))
  }

  read_back = json.decode<List<SavedKick>>(json.encode(kicks))
  entries = Scorebook().followed_by(read_back).entries
  expect entries.map(entry => entry.shot.spot) == [:far, :arc, :close, :right]
}

test "a saved match kick reads back, and is refused if it has a star or lacks her mark" {
  kick = SavedKick(Report(Shot { ..coach_shot(:arc), match_mark: 50 }), 7, noon, [])
  saved = json.encode(kick)
  expect kick.turn == Turn { match_number: 7, guess: 392 }
  expect json.try_decode<SavedKick>(saved) == kick
  (honest, forged) = each(
    (`"feats":[]`, `"feats":["score"]`),
    (`,"match_mark":50`, ""),
    (`"match_mark":50`, `"match_mark":251`),
  )
  expect json.try_decode<SavedKick>(saved.replace(honest, forged)) is none
}
