// The list of "Your kicks", and its buttons.
import test_tabs { css, role }
import ./helpers {
  choose_spot, erase_record, kick_and_leave, kick_and_watch, open_game, set_up_curler, tally,
  text_of, wait_for_replay,
}

with test_tabs

test "the log lists each kick, newest first, and one can be watched and set up again" {
  set_time_limit(2m)
  tab = open_game()
  set_up_curler(tab)
  kick_and_watch(tab)
  choose_spot(tab, :right)
  kick_and_watch(tab)
  expect text_of(tab, ".log tbody tr:first-child td")
    .starts_with("2 | Inside right | Save | 95 km/h")
  expect text_of(tab, ".log tbody tr:last-child td")
    == "1 | Edge of the D | Goal | 108 km/h | 0.25 s | curls left 78%, dips 61% | ★★★ | Watch"

  // A reload puts every spot back to its opening shot.
  tab.reload()
  choose_spot(tab, :center)
  tab.click("Watch kick 1")
  wait_for_replay(tab)
  expect text_of(tab, ".source") == "Your kick 1" and text_of(tab, ".debrief h2 strong") == "Goal"
  expect tab.count(css(".changed")) == 0
  tab.click("Use this setup")
  expect text_of(tab, "output")
    == "hidden for 0.25 s | 5.3 m right, 2.0 m up | 108 km/h | curls left 78%, dips 61%"
  expect tally(tab) == "1 1 0 0"
}

test "the log can be sorted by power, and Watch still plays its own row's kick" {
  set_time_limit(2m)
  tab = open_game()
  expect tab.is_visible("Each kick that you take is kept here, to watch again.")
  for power in ["110", "70", "90"] {
    tab.type(css("#power"), power)
    kick_and_leave(tab)
  }

  expect tally(tab) == "0 3 0 0"
  tab.click(role(:button, "Power"))
  expect text_of(tab, ".log tbody td:nth-child(1)") == "2 | 3 | 1"
  tab.click(css(".log tbody tr:first-child button"))
  wait_for_replay(tab)
  expect text_of(tab, ".source") == "Your kick 2" and text_of(tab, "#recipe").contains(" 70 km/h ")
  expect tally(tab) == "0 3 0 0"
}

test "starting over asks first" {
  tab = open_game()
  expect tab.is_disabled("Start over")
  kick_and_watch(tab)
  tab.click("Start over")
  tab.click("Cancel")
  expect tally(tab) == "0 1 0 0"
  erase_record(tab)
  tab.reload()
  expect tally(tab) == "0 0 0 0"
}
