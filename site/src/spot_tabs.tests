import test_tabs { BrowserTab, css, wait }
import ./helpers {
  choose_spot, holds, kick_and_leave, kick_and_watch, open_game, tab_of, text_of, wait_for_replay,
  window_of,
}
import ./rules/coach { coach_shot }
import ./rules/link { code_for }
import ./rules/spots { Spot }

with test_tabs

const phone = (390, 844)

// Whether the chosen spot has this title, and all of its tab is on the screen.
fn shows_chosen(tab: BrowserTab, title: Str, size: (Int, Int)) -> Bool {
  wait(300ms)
  chosen = tab.bounding_box(css("[role=tab][aria-selected=true]"))
  text_of(tab, "[role=tab][aria-selected=true]").starts_with(title)
    and holds(tab.bounding_box(css("[role=tablist]")), chosen)
    and holds(window_of(size), chosen)
}

test "on a phone, a link and Watch each bring their spot's tab into view" {
  set_time_limit(2m)
  tab = open_game(address: "/?kick=far_-106_708_10_400_118_-70_60", size: phone)
  expect shows_chosen(tab, "Thirty meters", phone)
  wait_for_replay(tab)
  tab.click("Use this setup")
  kick_and_watch(tab)
  choose_spot(tab, :arc)
  expect shows_chosen(tab, "Edge of the D", phone)
  tab.click("Watch kick 1")
  expect shows_chosen(tab, "Thirty meters", phone)
  expect holds(window_of(phone), tab.bounding_box(css("#stage")))
}

const small_windows: List<(Int, Int)> = [(320, 568), (390, 844), (667, 375), (768, 1024)]

fn row_top(tab: BrowserTab) -> F64 { tab.bounding_box(css("[role=tablist]")).y }

test "a link to any spot shows its tab, which stays in view as the window changes" {
  set_time_limit(2m)
  spot = each(Spot.all)
  tab = open_game(address: "/?kick={code_for(coach_shot(spot))}", size: (844, 390))
  expect shows_chosen(tab, spot.title, (844, 390))
  for size in small_windows {
    tab.resize(size.0, size.1)
    expect shows_chosen(tab, spot.title, size)
  }
}

test "a key shows each spot's tab, and never moves the page" {
  set_time_limit(2m)
  size = each(small_windows)
  tab = open_game(size: size)
  tab.focus(css(tab_of(:arc)))
  start = row_top(tab)
  for spot in Spot.all[1..] + [Spot.arc] {
    tab.press("right")
    expect shows_chosen(tab, spot.title, size) and row_top(tab) == start
  }

  // The row is now partly above the window, and stays there.
  tab.scroll_by(css("h1"), 0.0, start + 10.0)
  for key in ["left", "left", "home", "home", "end"] {
    tab.scroll_by(css("[role=tablist]"), 1000.0, 0.0)
    top = row_top(tab)
    tab.press(key)
    wait(300ms)
    expect row_top(tab) == top and top < 0.0
    expect holds(tab.bounding_box(css("[role=tablist]")), tab.bounding_box(css("[role=tab]:focus")))
  }
}

test "a tap on the edge of a tab shows all of it, even if it was chosen already" {
  set_time_limit(2m)
  tab = open_game(size: phone)
  (row, strip) = (css("[role=tablist]"), tab.bounding_box(css("[role=tablist]")))
  tab.scroll_by(css("h1"), 0.0, 40.0)
  top = row_top(tab)
  for _ in 0..2 {
    tab.scroll_by(row, -1000.0, 0.0)
    expect not shows_chosen(tab, "Inside right", phone)
    tab.point_at(row, strip.width - 10.0, 15.0)
    tab.pointer_down()
    tab.pointer_up()
    expect shows_chosen(tab, "Inside right", phone) and row_top(tab) == top
  }
}

test "Watch shows the pitch and the tab of a spot that was chosen already" {
  set_time_limit(2m)
  size = each(small_windows)
  tab = open_game(size: size)
  kick_and_leave(tab)
  tab.scroll_by(css("[role=tablist]"), 1000.0, 0.0)
  expect not shows_chosen(tab, "Edge of the D", size)
  tab.click("Watch kick 1")
  expect shows_chosen(tab, "Edge of the D", size)
  expect holds(window_of(size), tab.bounding_box(css("#stage")))
}

test "a tap on a tab that's in view leaves the row where it is" {
  tab = open_game(size: (667, 375))
  tab.scroll_by(css("[role=tablist]"), 1000.0, 0.0)
  before = tab.bounding_box(css(tab_of(:close)))
  choose_spot(tab, :close)
  expect shows_chosen(tab, "Too close", (667, 375))
    and tab.bounding_box(css(tab_of(:close))) == before
}

test "the chosen tab stays in view when a finished match makes it wider" {
  set_time_limit(2m)
  tab = open_game(size: phone)
  tab.click("Match")
  choose_spot(tab, :close)
  tab.scroll_by(css("[role=tablist]"), -1000.0, 0.0)
  for _ in 0..2 { kick_and_leave(tab) }
  kick_and_watch(tab)
  expect text_of(tab, ".match-count") == "0 won, 1 lost" and shows_chosen(tab, "Too close", phone)
  tab.visit("/?kick={code_for(coach_shot(:far))}")
  expect shows_chosen(tab, "Thirty meters", phone) and tab.count(css(".match-count")) == 1
}
