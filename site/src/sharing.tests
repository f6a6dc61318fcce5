import test_tabs { css, wait }
import ./helpers { kick_and_watch, open_game, set_up_curler, text_of }

with test_tabs

test "a copied link replays the same kick, and doesn't count again" {
  tab = open_game()
  set_up_curler(tab)
  kick_and_watch(tab)
  tab.click("Copy a link to this kick")
  (_, query) = (tab.copied() else "").cut('?')
  expect query == "kick=arc_-40_700_530_200_108_78_61"

  other = open_game(address: "/?{query else ""}")
  wait(4s)
  expect text_of(other, ".source") == "A shared kick"
  expect text_of(other, ".debrief dd") == text_of(tab, ".debrief dd")
  expect text_of(other, ".tally dd") == "1 | 0 | 0 | 0"
}

test "a damaged link says so, and leaves the game ready to play" {
  tab = open_game(address: "/?kick=arc_-40_700")
  expect tab.has_text(css(".toast"), "couldn't be read") and tab.is_enabled("Kick")
}
