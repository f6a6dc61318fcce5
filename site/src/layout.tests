// What can be seen and read, in windows of many sizes.
import test_tabs { BoundingBox, BrowserTab, css, role }
import ./draw/brush { keeper_color }
import ./helpers {
  choose_spot, holds, kick_and_leave, kick_and_watch, on_goal, on_pitch, on_plan, open_game,
  open_setup, shows, watch_to_end, window_of, window_sizes,
}
import ./rules/coach { opening_shot }
import ./rules/link { coach_code, code_for }
import ./rules/match_play { play_match }
import ./rules/spots { Spot, x_of }
import ./rules/vector { Vector }

with test_tabs

test "on a phone, nothing runs off the side, and all the controls are in view with the pitch" {
  tab = open_game()
  tab.resize(390, 800)
  for target in [css("#pitch"), css("#plan"), css("#boot"), css("#power"), "Kick"] {
    box = tab.bounding_box(target)
    expect box.y >= 0.0 and box.y + box.height <= 800.0
  }

  expect not tab.overflows_horizontally(css("html"))
  kick_and_watch(tab)
  expect tab.bounding_box(css("#eyes")).y >= 0.0
  expect not tab.overflows_horizontally(css("html"))
}

test "Line him up and Kick are on the screen, and the button covers no picture or text" {
  set_time_limit(3m)
  tab = open_game()
  (width, height) = each((1280, 800), (390, 844), (844, 390), (568, 320), (320, 760))
  tab.resize(width, height)
  tab.press("l")
  window = window_of((width, height))
  for mode in ["Practice", "Match"] {
    tab.click(mode)
    button = tab.bounding_box(role(:button, "Line him up"))
    expect holds(window, button) and holds(window, tab.bounding_box("Kick"))
    expect holds(tab.bounding_box(css(".with-plan")), button) and button.height >= 24.0
    for other in ["#stage", "#plan", "#cover", ".with-plan h2", ".with-ball"] {
      expect not button.overlaps(tab.bounding_box(css(other)))
    }

    for words in ["#cover", ".with-plan h2", ".with-plan button"] {
      expect not tab.overflows_horizontally(css(words))
    }
  }
}

test "on a phone held sideways, the goal, the ball, the score and the controls show together" {
  set_time_limit(2m)
  ((width, height), mode) = (each((844, 390), (568, 320)), each("Practice", "Match"))
  tab = open_game()
  tab.resize(width, height)
  tab.click(mode)
  window = window_of((width, height))
  overlay = if mode == "Match" { ".scoreboard" } else { ".challenges" }
  for spot in Spot.all {
    choose_spot(tab, spot)
    for target in [css("h1"), css("#pitch"), css("#plan"), css("#boot"), css("#power"), "Kick"] {
      expect holds(window, tab.bounding_box(target))
    }

    if mode == "Match" { expect holds(window, tab.bounding_box(css("#score"))) }
    pitch = tab.bounding_box(css("#pitch"))
    covers = [overlay, ".peek"].map(selector => tab.bounding_box(css(selector)))
    (post, bar) = (Vector { x: 3.78 }, Vector { y: 2.56 })
    for point in [spot.ball(), post, -post, bar + post, bar - post] {
      at = on_pitch(tab, spot, point)
      around = BoundingBox {
        x: pitch.x + at.x - 8.0,
        y: pitch.y + at.y - 8.0,
        width: 16.0,
        height: 16.0,
      }

      expect holds(pitch, around) and not covers.any(cover => cover.overlaps(around))
    }
  }

  kick_and_watch(tab)
  for target in [css("#eyes"), css("#guess"), css(".timeline"), css("aside .primary")] {
    expect holds(window, tab.bounding_box(target))
  }

  expect not tab.overflows_horizontally(css("html"))
}

test "the whole line on why she stays can be read, in every window" {
  set_time_limit(2m)
  tab = open_setup("far_-96_850_-376_1_109_0_0")
  tab.click("Match")
  kick_and_watch(tab)
  expect tab.has_text(css("#match-note"), "she'll stay")
  for size in window_sizes {
    tab.resize(size.0, size.1)
    board = tab.bounding_box(css(".scoreboard"))
    for part in ["#score", "#match-note"] {
      expect holds(board, tab.bounding_box(css(part))) and not tab.overflows_horizontally(css(part))
    }
  }
}

// The drawn goal, to the outside of its posts and bar.
fn goal_box(tab: BrowserTab) -> BoundingBox {
  canvas = tab.bounding_box(css("#guess"))
  (top, foot) = (on_goal(tab, Vector { x: 3.78, y: 2.56 }), on_goal(tab, Vector { x: -3.78 }))
  BoundingBox {
    x: canvas.x + top.x,
    y: canvas.y + top.y,
    width: foot.x - top.x,
    height: foot.y - top.y,
  }
}

// Checks that each entry is whole, and clear of the caption, the goal and the other entries.
fn check_key(tab: BrowserTab, entry_count: Int) {
  (figure, goal) = (tab.bounding_box(css(".guess")), goal_box(tab))
  caption = tab.bounding_box(css(".guess figcaption"))
  entries = tab.bounding_boxes(css(".guess .legend li"))
  expect entries.size == entry_count and goal.width > 100.0 and holds(figure, goal)
  for i, entry in entries {
    expect holds(figure, entry) and not entry.overlaps(caption) and not entry.overlaps(goal)
    expect not entries[..i].any(other => other.overlaps(entry))
  }
}

test "the key to her guesses is clear of the caption and the goal" {
  set_time_limit(2m)
  (code, entry_count) = each(("arc_-89_850_363_185_77_0_0", 4), (coach_code, 3))
  tab = watch_to_end(code)
  for size in [(768, 1024), (744, 1133), (820, 1180), (667, 375), (390, 844), (1280, 800)] {
    tab.resize(size.0, size.1)
    check_key(tab, entry_count)
  }
}

test "on a phone, none of the longest key's box is under the caption" {
  tab = watch_to_end("arc_-74_741_364_32_103_0_0")
  tab.resize(390, 800)
  caption = tab.bounding_box(css(".guess figcaption"))
  expect not tab.bounding_box(css(".guess .legend")).overlaps(caption)
}

test "the key is clear in every window, with a match's score above it or without" {
  set_time_limit(3m)
  (code, entry_count) = each(("arc_-89_850_363_185_77_0_0", 4), (coach_code, 3))
  tab = open_setup(code)
  tab.click(each("Practice", "Match"))
  kick_and_watch(tab)
  tab.press_in("Moment of the flight", "end")
  for size in window_sizes {
    tab.resize(size.0, size.1)
    check_key(tab, entry_count)
    expect holds(tab.bounding_box(css("#stage")), tab.bounding_box(css(".timeline")))
  }
}

// Whether the plan has all of her dot, if she stands `x` meters along.
fn shows_keeper(tab: BrowserTab, spot: Spot, x: F64) -> Bool {
  at = on_plan(tab, spot, Vector { x, z: 0.25 })
  [(-3.0, 0.0), (3.0, 0.0), (0.0, -3.0), (0.0, 3.0)].all(
    ((right, down)) => shows(tab, "#plan", at.moved(right, down), keeper_color)
  )
}

test "on a small phone held sideways, the plan's hint leaves her in view" {
  expect shows_keeper(open_game(size: (667, 375)), :arc, 0.5)
}

test "nothing on the plan covers her, at any spot, in any window, or once she has moved" {
  set_time_limit(3m)
  spot = each(Spot.all)
  tab = open_game()
  choose_spot(tab, spot)
  tab.click("Match")
  for _ in 0..2 { kick_and_leave(tab) }
  code = code_for(opening_shot(spot))
  for (mode, mark) in [
    ("Practice", spot.usual_mark),
    ("Match", play_match([code, code]).1.mark()),
  ] {
    tab.click(mode)
    for size in window_sizes {
      tab.resize(size.0, size.1)
      expect shows_keeper(tab, spot, x_of(mark))
    }
  }
}
