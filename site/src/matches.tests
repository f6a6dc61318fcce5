import test_tabs { BrowserTab, css, wait }
import ./helpers { kick_and_watch, open_game, set_up_curler, tally, text_of }

with test_tabs

const fresh = "0–0 | First to three. She starts on her usual mark, 0.50 m right."

const after_goal =
  "1–0 | Goal | She dived for 3.92 m right, so she'll move 1 m that way, to 1.50 m right."

fn board(tab: BrowserTab) -> Text { text_of(tab, "#score b, .scoreboard li, #match-note") }

// A match at the first spot, with the coach's curler set up.
fn open_match() -> BrowserTab {
  tab = open_game()
  tab.click("Match")
  set_up_curler(tab)
  tab
}

// Kicks, and leaves while the ball is in the air, which is quicker than watching it.
fn kick_and_leave(tab: BrowserTab) {
  tab.press("k")
  tab.click("Match")
}

fn reload_into_match(tab: BrowserTab) {
  tab.reload()
  tab.click("Match")
}

test "the same shot four times loses 1–3, wins no stars, and is followed by a new match" {
  set_time_limit(3m)
  tab = open_match()
  expect board(tab) == fresh and tab.count(css(".challenges")) == 0
  for i, mark in [50, 150, 250, 250] {
    if i > 0 { tab.click("Next kick") }
    kick_and_watch(tab)
    tab.click("Copy a link to this kick")
    expect (tab.copied() else "").ends_with("?kick=arc_-40_700_530_200_108_78_61_{mark}")
    expect tab.count(css(".earned, .changed")) == 0
    if i == 0 { expect board(tab) == after_goal }
    if i == 2 {
      expect board(tab).ends_with("she'll stand at 2.50 m right, as wide as she goes.")
    }
  }

  expect board(tab) == "1–3 | Goal | Save | Save | Save | You lost the match 1–3."
  expect tally(tab) == "1 3 0 0" and tab.count(css(".won")) == 0
  tab.click("New match")
  expect board(tab) == fresh and text_of(tab, "#cover") == "hidden for 0.25 s"
}

test "nothing gives away the score or her next mark while the ball is in the air" {
  tab = open_match()
  tab.click("Kick")
  always(
    () => board(tab) == fresh and text_of(tab, "#cover") == "hidden for 0.25 s",
    () => wait(1300ms),
  )
  wait(600ms)
  expect board(tab) == after_goal and text_of(tab, "#cover") == "in plain sight"
}

test "a match waits through a reload, practice, the coach and another spot, until it's erased" {
  set_time_limit(3m)
  tab = open_match()
  tab.click("Kick")
  tab.reload()
  expect tab.attribute("Practice", "aria-pressed") == "true" and board(tab) == ""
  set_up_curler(tab)
  kick_and_watch(tab)
  expect text_of(tab, ".earned li") == "Score | Unsight her | Fool her"

  // From her mark in this match, she would save the coach's kick.
  tab.click("Match")
  tab.click("Watch the coach")
  wait(4s)
  expect text_of(tab, ".debrief h2 strong") == "Goal"
  tab.click(css("[role=tab]:nth-child(2)"))
  expect board(tab) == "0–0 | First to three. She starts on her usual mark, 1.00 m left."
  tab.click(css("[role=tab]:nth-child(1)"))
  other = open_game()
  other.click("Match")
  expect board(tab) == after_goal and board(other) == after_goal
  expect tab.count(css(".log tbody tr:has(button)")) == 2

  tab.click("Start over")
  tab.click("Erase")
  wait(500ms)
  expect board(tab) == fresh and board(other) == fresh
}

test "a finished match takes no more kicks, and stays in every tab until New match" {
  set_time_limit(3m)
  (tab, other) = (open_game(), open_game())
  for each_tab in [tab, other] { each_tab.click("Match") }
  for kicker in [tab, other, tab, other] { kick_and_leave(kicker) }
  reload_into_match(tab)
  lost = "0–3 | Save | Save | Save | You lost the match 0–3."
  expect board(tab) == lost and board(other) == lost
  expect tally(tab) == "0 3 0 0" and not tab.is_visible("Kick")
  tab.click("New match")
  reload_into_match(tab)
  expect board(tab) == fresh and board(other) == fresh and not tab.is_visible("New match")
}

test "after erasing, the first match again ends on its result, even if the browser was full" {
  set_time_limit(3m)
  tab = open_game()
  tab.set_storage_full(each(false, true))
  tab.click("Match")
  for _ in 0..2 {
    for _ in 0..3 { kick_and_leave(tab) }
    expect board(tab).ends_with("You lost the match 0–3.")
    tab.click("New match")
    expect board(tab) == fresh
    tab.click("Start over")
    tab.click("Erase")
    expect tab.stored_keys(:local).is_empty()
  }
}
