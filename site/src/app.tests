import test_tabs { css }
import ./helpers { kick_and_watch, open_game, tally, text_of, wait_for_replay, watch_to_end }
import ./rules/link { coach_code }

with test_tabs

test "the first kick goes as README.md says" {
  tab = watch_to_end(coach_code)
  expect text_of(tab, ".debrief h2 > *") == "Goal | Clean in"
  figures = tab.texts(css(".debrief dd"))
  expect figures[0] == "0.25 s of 0.98 s" and figures[2] == "88 cm out"
  tab.click("Use this setup")
  kick_and_watch(tab)
  expect text_of(tab, ".earned li") == "Score | Unsight her | Fool her"
  tab.click("Try again")
  expect tab.is_enabled("Line him up")
}

test "a whole turn can be played from the keyboard, and a held key kicks once" {
  tab = open_game()
  tab.key_down("k")
  wait_for_replay(tab)
  for _ in 0..4 { tab.key_repeat("k") }
  tab.key_up("k")
  expect tab.is_visible("Pause") and tally(tab) == "0 1 0 0"
  tab.press("p")
  expect tab.is_visible("Play")
  tab.press("k")
  expect tab.is_enabled("Kick")
  tab.press("c")
  expect text_of(tab, ".source") == "The coach's kick"
}

test "the keys still work after Kick was clicked, and a double click on Try again doesn't kick" {
  tab = open_game()
  kick_and_watch(tab)
  tab.press("p")
  expect tab.is_visible("Play")
  tab.double_click("Try again")
  expect tab.is_enabled("Kick")
}

test "random play never breaks the page" {
  set_time_limit(2m)
  open_game().run_random_steps(60)
}

test "muting is remembered, and a muted kick plays out as usual" {
  tab = open_game()
  expect tab.attribute("Mute", "aria-pressed") == "false"
  tab.click("Mute")
  tab.reload()
  expect tab.attribute("Mute", "aria-pressed") == "true"
  kick_and_watch(tab)
}
