// What can be seen and read, in windows of many sizes.
import test_tabs { BoundingBox, BrowserTab, css, wait }
import ./draw/brush { keeper_color }
import ./helpers {
  choose_spot, holds, kick_and_leave, kick_and_watch, on_goal, on_plan, open_game, open_setup,
  shows, watch_to_end, window_of,
}
import ./rules/coach { opening_shot }
import ./rules/link { coach_code, code_for }
import ./rules/match_play { play_match }
import ./rules/spots { Spot, x_of }
import ./rules/vector { Vector }

with test_tabs

// Phones and tablets either way up, the first sizes past each change of layout, and desktops.
const window_sizes: List<(Int, Int)> = [
  (320, 568),
  (390, 844),
  (568, 320),
  (667, 375),
  (844, 390),
  (721, 501),
  (744, 1133),
  (768, 1024),
  (820, 1180),
  (1001, 600),
  (1280, 800),
  (1920, 1080),
]

fn shows_dialog_title(tab: BrowserTab, size: (Int, Int)) -> Bool {
  wait(500ms)
  title = tab.bounding_box(css("dialog h2"))
  holds(window_of(size), title) and holds(tab.bounding_box(css("dialog")), title)
}

test "the help opens at its title every time, and the keyboard can close it" {
  set_time_limit(2m)
  size = each((1280, 800), (390, 844), (844, 390), (320, 568))
  tab = open_game(size: size)
  tab.click("How to play")
  expect shows_dialog_title(tab, size) and tab.texts(css("dialog h2")) == ["How to beat her"]
  tab.scroll_by(css("dialog"), 0.0, 3000.0)
  expect not shows_dialog_title(tab, size)
  tab.click("Got it")

  tab.press("?")
  expect shows_dialog_title(tab, size)
  tab.press("tab")
  expect tab.is_focused("Got it") and holds(window_of(size), tab.bounding_box("Got it"))
  tab.press("escape")
  expect tab.count(css("dialog")) == 0
}

test "every dialog opens at its title, in every window" {
  set_time_limit(3m)
  tab = open_game()
  kick_and_leave(tab)
  for size in window_sizes {
    tab.resize(size.0, size.1)
    for opener in ["How to play", "Start over"] {
      tab.click(opener)
      expect shows_dialog_title(tab, size)
      tab.press("escape")
    }
  }
}

test "the whole line on why she stays can be read, in every window" {
  set_time_limit(2m)
  tab = open_setup("far_-96_850_-376_1_109_0_0")
  tab.click("Match")
  kick_and_watch(tab)
  expect tab.has_text(css("#match-note"), "she'll stay")
  for size in window_sizes {
    tab.resize(size.0, size.1)
    board = tab.bounding_box(css(".scoreboard"))
    for part in ["#score", "#match-note"] {
      expect holds(board, tab.bounding_box(css(part))) and not tab.overflows_horizontally(css(part))
    }
  }
}

// The drawn goal, to the outside of its posts and bar.
fn goal_box(tab: BrowserTab) -> BoundingBox {
  canvas = tab.bounding_box(css("#guess"))
  (top, foot) = (on_goal(tab, Vector { x: 3.78, y: 2.56 }), on_goal(tab, Vector { x: -3.78 }))
  BoundingBox {
    x: canvas.x + top.x,
    y: canvas.y + top.y,
    width: foot.x - top.x,
    height: foot.y - top.y,
  }
}

// Checks that each entry is whole, and clear of the caption, the goal and the other entries.
fn check_key(tab: BrowserTab, entry_count: Int) {
  (figure, goal) = (tab.bounding_box(css(".guess")), goal_box(tab))
  caption = tab.bounding_box(css(".guess figcaption"))
  entries = tab.bounding_boxes(css(".guess .legend li"))
  expect entries.size == entry_count and goal.width > 100.0 and holds(figure, goal)
  for i, entry in entries {
    expect holds(figure, entry) and not entry.overlaps(caption) and not entry.overlaps(goal)
    expect not entries[..i].any(other => other.overlaps(entry))
  }
}

test "the key to her guesses is clear of the caption and the goal" {
  set_time_limit(2m)
  (code, entry_count) = each(("arc_-89_850_363_185_77_0_0", 4), (coach_code, 3))
  tab = watch_to_end(code)
  for size in [(768, 1024), (744, 1133), (820, 1180), (667, 375), (390, 844), (1280, 800)] {
    tab.resize(size.0, size.1)
    check_key(tab, entry_count)
  }
}

test "the key is clear in every window, with a match's score above it or without" {
  set_time_limit(3m)
  (code, entry_count) = each(("arc_-89_850_363_185_77_0_0", 4), (coach_code, 3))
  tab = open_setup(code)
  tab.click(each("Practice", "Match"))
  kick_and_watch(tab)
  tab.press_in("Moment of the flight", "end")
  for size in window_sizes {
    tab.resize(size.0, size.1)
    check_key(tab, entry_count)
    expect holds(tab.bounding_box(css("#stage")), tab.bounding_box(css(".timeline")))
  }
}

// Whether the plan has all of her dot, if she stands `x` meters along.
fn shows_keeper(tab: BrowserTab, spot: Spot, x: F64) -> Bool {
  at = on_plan(tab, spot, Vector { x, z: 0.25 })
  [(-3.0, 0.0), (3.0, 0.0), (0.0, -3.0), (0.0, 3.0)].all(
    ((right, down)) => shows(tab, "#plan", at.moved(right, down), keeper_color)
  )
}

test "on a small phone held sideways, the plan's hint leaves her in view" {
  expect shows_keeper(open_game(size: (667, 375)), :arc, 0.5)
}

test "nothing on the plan covers her, at any spot, in any window, or once she has moved" {
  set_time_limit(3m)
  spot = each(Spot.all)
  tab = open_game()
  choose_spot(tab, spot)
  tab.click("Match")
  for _ in 0..2 { kick_and_leave(tab) }
  code = code_for(opening_shot(spot))
  for (mode, mark) in [
    ("Practice", spot.usual_mark),
    ("Match", play_match([code, code]).1.mark()),
  ] {
    tab.click(mode)
    for size in window_sizes {
      tab.resize(size.0, size.1)
      expect shows_keeper(tab, spot, x_of(mark))
    }
  }
}
