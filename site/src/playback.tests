import test_tabs { css, wait }
import ./helpers { kick_at, open_game, text_of }

with test_tabs

test "the verdict comes when the ball arrives, and not before" {
  tab = open_game()
  tab.click("Kick")
  expect tab.is_disabled("Kick")

  // The run-up takes 0.55 s, and the flight about 0.95 s.
  wait(1300ms)
  expect tab.count(css(".banner")) == 0
  wait(600ms)
  expect text_of(tab, ".banner > *") == "Save | She got there"
}

test "a block and a miss each get their own verdict" {
  (x, y, verdict) = each(
    (-2.6, 0.5, "Block | Into a defender"),
    (-6.66, 1.0, "Miss | 3.0 m wide"),
    (1.0, 4.5, "Miss | 2.1 m over"),
  )
  tab = open_game()
  kick_at(tab, x, y)
  wait(2s)
  expect text_of(tab, ".banner > *") == verdict
}
