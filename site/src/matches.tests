import json
import test_tabs { BrowserTab, css, wait }
import ./helpers {
  choose_spot, erase_record, kick_and_leave, kick_and_watch, open_game, open_setup, set_up_curler,
  tab_of, tally, text_of, wait_for_replay,
}
import ./rules/coach { coach_shot }
import ./rules/kick { Shot }
import ./rules/link { coach_code }
import ./rules/report { Report }
import ./rules/scorebook { SavedKick }

with test_tabs

const fresh = "0–0 | First to three. She starts on her usual mark, 0.50 m right."

const after_goal =
  "1–0 | Goal | She dived for 3.92 m right, so she'll move 1 m that way, to 1.50 m right."

fn board(tab: BrowserTab) -> Text { text_of(tab, "#score b, .scoreboard li, #match-note") }

// A match at the first spot, with the coach's curler set up.
fn open_match() -> BrowserTab {
  tab = open_game()
  tab.click("Match")
  set_up_curler(tab)
  tab
}

fn reload_into_match(tab: BrowserTab) {
  tab.reload()
  tab.click("Match")
}

test "the same shot four times loses 1–3, wins no stars, and is followed by a new match" {
  set_time_limit(3m)
  tab = open_match()
  expect board(tab) == fresh and tab.count(css(".challenges")) == 0
  for i, mark in [50, 150, 250, 250] {
    if i > 0 { tab.click("Next kick") }
    expect tab.count(css(".match-count")) == 0
    kick_and_watch(tab)
    tab.click("Copy a link to this kick")
    expect (tab.copied() else "").ends_with("?kick={coach_code}_{mark}")
    expect tab.count(css(".earned, .changed")) == 0
    if i == 0 { expect board(tab) == after_goal }
    if i == 2 {
      expect board(tab).ends_with("she'll stand at 2.50 m right, as wide as she goes.")
    }
  }

  expect board(tab) == "1–3 | Goal | Save | Save | Save | You lost the match 1–3."
  expect tally(tab) == "1 3 0 0" and tab.count(css(".won")) == 0
  expect text_of(tab, "{tab_of(:arc)} .match-count") == "0 won, 1 lost"
  expect text_of(tab, ".log tbody td:nth-child(7)") == "– | – | – | –"
  tab.click("New match")
  expect board(tab) == fresh and text_of(tab, "#cover") == "hidden for 0.25 s"

  // The first kick has no stars, and would win none today.
  tab.click("Watch kick 1")
  wait_for_replay(tab)
  expect text_of(tab, ".debrief h2 strong") == "Goal" and tab.count(css(".changed")) == 0

  // From the log, the second kick is played from where she stood then.
  tab.click("Watch kick 2")
  wait_for_replay(tab)
  figures = tab.texts(css(".debrief dd"))
  expect text_of(tab, ".debrief h2 strong") == "Save" and tab.count(css(".changed")) == 0
  expect figures[0].starts_with("0.00 s of") and figures[2] == "24 cm out"
  expect text_of(tab, "#recipe").ends_with("her mark was 1.50 m right")
  expect board(tab) == fresh and tally(tab) == "1 3 0 0"
  tab.click("Use this setup")
  expect text_of(tab, "#cover") == "hidden for 0.25 s"
}

test "nothing gives away the score or her next mark while the ball is in the air" {
  tab = open_match()
  tab.click("Kick")
  always(
    () => board(tab) == fresh and text_of(tab, "#cover") == "hidden for 0.25 s",
    () => wait(1300ms),
  )
  wait(600ms)
  expect board(tab) == after_goal and text_of(tab, "#cover") == "in plain sight"
}

test "a match waits through a reload, practice, the coach and another spot, until it's erased" {
  set_time_limit(3m)
  tab = open_match()
  tab.click("Kick")
  tab.reload()
  expect tab.attribute("Practice", "aria-pressed") == "true" and board(tab) == ""
  set_up_curler(tab)
  kick_and_watch(tab)
  expect text_of(tab, ".earned li") == "Score | Unsight her | Fool her"

  // From her mark in this match, she would save the coach's kick.
  tab.click("Match")
  tab.click("Watch the coach")
  wait_for_replay(tab)
  expect text_of(tab, ".debrief h2 strong") == "Goal"
  choose_spot(tab, :right)
  expect board(tab) == "0–0 | First to three. She starts on her usual mark, 1.00 m left."
  choose_spot(tab, :arc)
  other = open_game()
  other.click("Match")
  expect board(tab) == after_goal and board(other) == after_goal
  expect text_of(tab, ".log tbody td:nth-child(2)") == "Edge of the D | Edge of the D Match 1"

  erase_record(tab)
  wait(500ms)
  expect board(tab) == fresh and board(other) == fresh
}

test "a finished match takes no more kicks, and stays in every tab until New match" {
  set_time_limit(3m)
  (tab, other) = (open_game(), open_game())
  for each_tab in [tab, other] { each_tab.click("Match") }
  for kicker in [tab, other, tab, other] { kick_and_leave(kicker) }
  reload_into_match(tab)
  lost = "0–3 | Save | Save | Save | You lost the match 0–3."
  expect board(tab) == lost and board(other) == lost
  expect tally(tab) == "0 3 0 0" and not tab.is_visible("Kick")
  tab.click("New match")
  reload_into_match(tab)
  expect board(tab) == fresh and board(other) == fresh and not tab.is_visible("New match")
}

test "after erasing, the first match again ends on its result, even if the browser was full" {
  set_time_limit(3m)
  tab = open_game()
  tab.set_storage_full(each(false, true))
  tab.click("Match")
  for _ in 0..2 {
    for _ in 0..3 { kick_and_leave(tab) }
    expect board(tab).ends_with("You lost the match 0–3.")
    tab.click("New match")
    expect board(tab) == fresh
    erase_record(tab)
    expect tab.stored_keys(:local).is_empty() and tab.count(css(".match-count")) == 0
  }
}

// Saves a goal in this match at the first spot, as another tab would.
fn store_goal(tab: BrowserTab, second: Int, match_number: Int) {
  report = Report(Shot { ..coach_shot(:arc), match_mark: 50 })
  kick = SavedKick(report, match_number, Moment.from_ms(second * 1000), [])
  tab.store_file("kicks/{second}", json.encode(kick).bytes)
}

test "kicks that tabs took at the same moment all count, unless the match had ended" {
  tab = open_game()
  tab.click("Match")
  for second in 0..2 { store_goal(tab, second, 1) }
  expect board(tab).starts_with("2–0 | Goal | Goal | She dived")
  for second in 2..4 { store_goal(tab, second, 1) }
  expect board(tab) == "3–0 | Goal | Goal | Goal | You won the match 3–0."
  expect tally(tab) == "4 0 0 0" and text_of(tab, ".match-count") == "1 won, 0 lost"
  expect text_of(tab, ".log .badge") == "Match 1, too late | Match 1 | Match 1 | Match 1"
  tab.click("New match")
  expect board(tab) == fresh
}

test "a damaged kick changes no match but its own" {
  tab = open_game()
  for second, number in [1, 1, 1, 2, 2, 2, 3] { store_goal(tab, second, number) }
  tab.store_file("kicks/1", "?".bytes)
  reload_into_match(tab)
  expect board(tab) == after_goal and text_of(tab, ".match-count") == "1 won, 0 lost"
}

test "the spot doesn't count a match until its last ball has arrived" {
  tab = open_game()
  tab.click("Match")
  for _ in 0..2 { kick_and_leave(tab) }
  tab.click("Kick")
  always(() => tab.count(css(".match-count, .result")) == 0, () => wait(1300ms))
  wait(600ms)
  expect text_of(tab, ".match-count") == "0 won, 1 lost"
}

test "with no dive in the replay, she's said not to have dived when the kick was decided" {
  set_time_limit(2m)

  // In the first, she dives just after the ball has hit the wall. In the second she never does.
  (code, outcome, mark) = each(
    ("far_-96_850_-376_1_109_0_0", "Block", "0.10 m right"),
    ("arc_-89_850_780_170_95_0_0", "Miss", "0.50 m right"),
  )
  tab = open_setup(code)
  tab.click("Match")
  kick_and_watch(tab)
  expected =
    "0–1 | {outcome} | She hadn't dived when the kick was decided, so she'll stay at {mark}."
  expect board(tab) == expected
  reload_into_match(tab)
  expect board(tab) == expected
}
