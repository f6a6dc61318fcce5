import test_tabs { BrowserTab, css, wait }
import ./draw/brush { player_color }
import ./draw/camera { Pixel }
import ./helpers {
  choose_spot, kick_and_watch, on_pitch, on_plan, open_game, open_setup, replayed_kick, shows,
  size_of, tally, text_of, wait_for_replay,
}
import ./rules/link { coach_code, shot_for }
import ./rules/vector { Vector }

with test_tabs

fn kick_once(tab: BrowserTab) -> Text {
  kick_and_watch(tab)
  replayed_kick(tab)
}

test "one press hides the ball, and a second changes nothing" {
  tab = open_game()
  expect text_of(tab, "#cover") == "in plain sight"
  tab.click("Line him up")
  expect text_of(tab, "output") == "hidden for 0.23 s | 2.5 m right, 1.7 m up | 95 km/h | no spin"
  before = tab.screen()
  tab.click("Line him up")
  expect tab.screen() == before
  expect tally(tab) == "0 0 0 0" and tab.stored_keys(:local).is_empty()
  expect kick_once(tab) == "Save arc_-89_850_250_170_95_0_0"
}

test "the key lines him up at other spots, and keeps him clear of the wall at Too close" {
  set_time_limit(2m)
  code = each(
    "right_203_850_-250_170_95_0_0",
    "channel_-550_850_250_170_95_0_0",
    "close_3_743_-250_170_95_0_0",
  )
  tab = open_game()
  choose_spot(tab, shot_for(code).spot)
  tab.press("l")
  expect text_of(tab, "#cover").starts_with("hidden for")
  expect kick_once(tab).cut(' ').1 == code
}

test "the pitch, the plan and her view follow at once" {
  tab = open_game()
  (place, view_size) = (Vector { x: -0.89, z: 8.5 }, size_of(tab, "#peek"))
  pictures = [
    ("#pitch", on_pitch(tab, :arc, place + Vector { x: -0.1, y: 1.3 })),
    ("#plan", on_plan(tab, :arc, place)),
    ("#peek", Pixel { x: view_size.width / 2.0 + 5.0, y: view_size.height * 0.47 }),
  ]
  for (canvas, at) in pictures { expect not shows(tab, canvas, at, player_color) }
  tab.click("Line him up")
  for (canvas, at) in pictures { expect shows(tab, canvas, at, player_color) }
}

test "the key works from the power's slider, and he can be adjusted afterward" {
  tab = open_game()
  tab.press_in(css("#power"), "l")
  tab.press_in(css("#plan"), "right")
  expect kick_once(tab).cut(' ').1 == "arc_-84_850_250_170_95_0_0"
}

test "the keys still work once the button has been clicked" {
  tab = open_game()
  tab.click("Line him up")
  tab.press("k")
  wait_for_replay(tab)
  tab.press("k")
  expect tab.is_enabled("Line him up") and tally(tab) == "0 1 0 0"
}

test "a kick that was lined up wins its stars" {
  tab = open_setup(coach_code)
  tab.click("Line him up")
  expect kick_once(tab) == "Goal arc_-64_700_530_200_108_78_61"
  expect text_of(tab, ".earned li") == "Score | Unsight her | Fool her"
}

test "in a match he moves only when asked during the setup, and for her coming mark" {
  set_time_limit(2m)
  tab = open_setup(coach_code)
  tab.click("Match")
  tab.click("Kick")
  wait(1s)
  expect tab.is_disabled("Line him up")
  tab.press("l")
  wait_for_replay(tab)
  tab.press("l")
  expect replayed_kick(tab) == "Goal {coach_code}_50"
  tab.click("Next kick")
  expect text_of(tab, "#cover") == "in plain sight"

  if each(true, false) {
    // Left alone, he's still where he was.
    expect kick_once(tab) == "Save {coach_code}_150"
    return
  }

  tab.click("Line him up")
  expect text_of(tab, "#cover") == "hidden for 0.19 s" and text_of(tab, "#score b") == "1–0"
  expect kick_once(tab) == "Save arc_4_700_530_200_108_78_61_150"
  tab.click("Practice")
  tab.click("Line him up")
  expect kick_once(tab) == "Goal arc_-64_700_530_200_108_78_61"
}

test "lined up before each kick, the coach's shot wins 3–2 at Inside right" {
  set_time_limit(3m)
  tab = open_setup("right_183_705_380_290_108_90_20")
  tab.click("Match")
  kicks = [
    ("Goal", 150, -100), ("Save", 219, 0), ("Save", 288, 100), ("Goal", 349, 189),
    ("Goal", 341, 178),
  ]
  for i, (outcome, x, mark) in kicks {
    if i > 0 { tab.click("Next kick") }
    tab.click("Line him up")
    expect kick_once(tab) == "{outcome} right_{x}_705_380_290_108_90_20_{mark}"
  }

  expect text_of(tab, "#match-note") == "You won the match 3–2."
}
