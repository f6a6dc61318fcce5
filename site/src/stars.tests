// The stars, as the page shows them.
import test_tabs { css }
import ./helpers {
  choose_spot, kick_and_watch, open_game, open_setup, set_up_curler, tab_of, text_of,
}

with test_tabs

test "a goal lights the stars that it earned, at its own spot" {
  tab = open_game()
  expect tab.count(css(".won")) == 0
  set_up_curler(tab)
  kick_and_watch(tab)
  expect text_of(tab, ".earned li") == "Score | Unsight her | Fool her"
  tab.click("Try again")
  expect tab.count(css(".challenges .won")) == 3
  expect tab.count(css("{tab_of(:arc)} .won")) == 3 and tab.count(css(".stars .won")) == 3
  choose_spot(tab, :right)
  expect tab.count(css(".challenges .won")) == 0
}

test "a goal that only fooled her wins two stars, and a screen reader is told which" {
  tab = open_setup("right_171_744_36_225_96_-66_62")
  kick_and_watch(tab)
  expect text_of(tab, ".debrief h2 > *") == "Goal | Clean in"
  expect text_of(tab, "#story")
    == "She had to go before she'd read the ball, and it ended far from her guess."
  expect text_of(tab, ".earned li") == "Score | Fool her"
  tab.click("Copy a link to this kick")
  expect tab.is_visible("Link copied. It replays this very kick.")

  tab.click("Try again")
  expect tab.attribute(css("{tab_of(:right)} [role=img]"), "aria-label") == "2 of 3 stars"
  for i, label in ["Won", "Not won yet", "Won"] {
    expect tab.attribute(css(".challenges li:nth-child({i + 1}) [role=img]"), "aria-label") == label
  }
}

test "a goal off the teammate lights one star, and its story says why" {
  tab = open_setup("arc_-50_706_31_20_102_0_0")
  kick_and_watch(tab)
  expect text_of(tab, ".earned li") == "Score" and tab.count(css(".stars .won")) == 1
  expect tab.texts(css(".debrief dd"))[2..] == ["–", "Save"]
  expect text_of(tab, "#story").contains(`wins "Score" alone`)
}
