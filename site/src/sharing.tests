import test_tabs { css }
import ./helpers {
  kick_and_watch, open_game, set_up_curler, tally, text_of, wait_for_replay, watch_to_end,
}
import ./rules/link { coach_code }

with test_tabs

test "a copied link replays the same kick, and doesn't count again" {
  set_time_limit(2m)
  tab = open_game()
  set_up_curler(tab)
  kick_and_watch(tab)
  tab.click("Copy a link to this kick")
  (_, query) = (tab.copied() else "").cut('?')
  expect query == "kick={coach_code}"

  other = open_game(address: "/?{query else ""}")
  wait_for_replay(other)
  expect text_of(other, ".source") == "A shared kick"
  expect text_of(other, ".debrief dd") == text_of(tab, ".debrief dd")
  expect tally(other) == "1 0 0 0"
}

test "a damaged link says so, and leaves the game ready to play" {
  tab = open_game(address: "/?kick=arc_-40_700")
  expect tab.has_text(css(".toast"), "couldn't be read") and tab.is_enabled("Kick")
}

test "a link with her mark replays from that mark, which Use this setup doesn't copy" {
  tab = watch_to_end("{coach_code}_150")
  figures = tab.texts(css(".debrief dd"))
  expect text_of(tab, ".debrief h2 strong") == "Save" and tab.count(css(".changed")) == 0
  expect figures[0].starts_with("0.00 s of") and figures[2] == "24 cm out"
  tab.click("Use this setup")
  kick_and_watch(tab)
  expect text_of(tab, ".earned li") == "Score | Unsight her | Fool her"
}

test "a link plays just when her mark is within 2.5 m of the middle" {
  (mark, is_readable) = each((250, true), (-250, true), (251, false))
  tab = open_game(address: "/?kick={coach_code}_{mark}")
  expect tab.is_visible("A shared kick") == is_readable
  expect tab.has_text(css("body"), "couldn't be read") == not is_readable
}
