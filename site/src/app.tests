import test_tabs { BoundingBox, css, role }
import ./helpers {
  choose_spot, holds, kick_and_watch, on_pitch, open_game, tally, text_of, wait_for_replay,
  window_of,
}
import ./rules/spots { Spot }
import ./rules/vector { Vector }

with test_tabs

test "a whole turn can be played from the keyboard, and a held key kicks once" {
  tab = open_game()
  tab.key_down("k")
  wait_for_replay(tab)
  for _ in 0..4 { tab.key_repeat("k") }
  tab.key_up("k")
  expect tab.is_visible("Pause") and tally(tab) == "0 1 0 0"
  tab.press("p")
  expect tab.is_visible("Play")
  tab.press("k")
  expect tab.is_enabled("Kick")
  tab.press("c")
  expect text_of(tab, ".source") == "The coach's kick"
}

test "the keys still work after Kick was clicked, and a double click on Try again doesn't kick" {
  tab = open_game()
  kick_and_watch(tab)
  tab.press("p")
  expect tab.is_visible("Play")
  tab.double_click("Try again")
  expect tab.is_enabled("Kick")
}

test "the help opens and closes, and K doesn't kick from behind it" {
  tab = open_game()
  tab.press("?")
  tab.press("k")
  expect tab.is_visible(role(:dialog, "How to play"))
  tab.click("Got it")
  expect tab.count(css("dialog")) == 0 and tab.is_enabled("Kick")
  tab.click("How to play")
  expect tab.is_visible(role(:dialog, "How to play"))
}

test "the help says what a deflected goal wins" {
  tab = open_game()
  tab.click("How to play")
  expect tab.has_text(css(".help"), `is a defender or your teammate wins "Score" alone`)
}

test "the help explains matches" {
  tab = open_game()
  tab.click("How to play")
  expect tab.has_text(css(".help"), "the first to three wins")
  expect tab.has_text(css(".help"), "toward the guess that she dived on")
  expect tab.has_text(css(".help"), "If she hadn't dived when the kick was decided, she stays.")
}

test "the help mentions Line him up, and lists its key" {
  tab = open_game()
  tab.click("How to play")
  expect tab.has_text(css(".help ol"), `"Line him up", or the L key`)
  expect text_of(tab, ".help :is(dt, dd)").contains("Line him up | L |")
}

test "random play never breaks the page" {
  set_time_limit(2m)
  open_game().run_random_steps(60)
}

test "muting is remembered, and a muted kick plays out as usual" {
  tab = open_game()
  expect tab.attribute("Mute", "aria-pressed") == "false"
  tab.click("Mute")
  tab.reload()
  expect tab.attribute("Mute", "aria-pressed") == "true"
  kick_and_watch(tab)
}

test "on a phone, nothing runs off the side, and all the controls are in view with the pitch" {
  tab = open_game()
  tab.resize(390, 800)
  for target in [css("#pitch"), css("#plan"), css("#boot"), css("#power"), "Kick"] {
    box = tab.bounding_box(target)
    expect box.y >= 0.0 and box.y + box.height <= 800.0
  }

  expect not tab.overflows_horizontally(css("html"))
  kick_and_watch(tab)
  expect tab.bounding_box(css("#eyes")).y >= 0.0
  expect not tab.overflows_horizontally(css("html"))
}

test "Line him up and Kick are on the screen, and the button covers no picture or text" {
  set_time_limit(3m)
  tab = open_game()
  (width, height) = each((1280, 800), (390, 844), (844, 390), (568, 320), (320, 760))
  tab.resize(width, height)
  tab.press("l")
  window = window_of((width, height))
  for mode in ["Practice", "Match"] {
    tab.click(mode)
    button = tab.bounding_box(role(:button, "Line him up"))
    expect holds(window, button) and holds(window, tab.bounding_box("Kick"))
    expect holds(tab.bounding_box(css(".with-plan")), button) and button.height >= 24.0
    for other in ["#stage", "#plan", "#cover", ".with-plan h2", ".with-ball"] {
      expect not button.overlaps(tab.bounding_box(css(other)))
    }

    for words in ["#cover", ".with-plan h2", ".with-plan button"] {
      expect not tab.overflows_horizontally(css(words))
    }
  }
}

test "on a phone held sideways, the goal, the ball, the score and the controls show together" {
  set_time_limit(2m)
  ((width, height), mode) = (each((844, 390), (568, 320)), each("Practice", "Match"))
  tab = open_game()
  tab.resize(width, height)
  tab.click(mode)
  window = window_of((width, height))
  overlay = if mode == "Match" { ".scoreboard" } else { ".challenges" }
  for spot in Spot.all {
    choose_spot(tab, spot)
    for target in [css("h1"), css("#pitch"), css("#plan"), css("#boot"), css("#power"), "Kick"] {
      expect holds(window, tab.bounding_box(target))
    }

    if mode == "Match" { expect holds(window, tab.bounding_box(css("#score"))) }
    pitch = tab.bounding_box(css("#pitch"))
    covers = [overlay, ".peek"].map(selector => tab.bounding_box(css(selector)))
    (post, bar) = (Vector { x: 3.78 }, Vector { y: 2.56 })
    for point in [spot.ball(), post, -post, bar + post, bar - post] {
      at = on_pitch(tab, spot, point)
      around = BoundingBox {
        x: pitch.x + at.x - 8.0,
        y: pitch.y + at.y - 8.0,
        width: 16.0,
        height: 16.0,
      }

      expect holds(pitch, around) and not covers.any(cover => cover.overlaps(around))
    }
  }

  kick_and_watch(tab)
  for target in [css("#eyes"), css("#guess"), css(".timeline"), css("aside .primary")] {
    expect holds(window, tab.bounding_box(target))
  }

  expect not tab.overflows_horizontally(css("html"))
}
