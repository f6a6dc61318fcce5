// The stars, as the page shows them.
import test_tabs { css }
import ./helpers {
  choose_spot, kick_and_watch, open_game, set_up_curler, tab_of, text_of, watch_to_end,
}

with test_tabs

test "a goal lights the stars that it earned, at its own spot" {
  tab = open_game()
  expect tab.count(css(".won")) == 0
  set_up_curler(tab)
  kick_and_watch(tab)
  expect text_of(tab, ".earned li") == "Score | Unsight her | Fool her"
  tab.click("Try again")
  expect tab.count(css(".challenges .won")) == 3
  expect tab.count(css("{tab_of(:arc)} .won")) == 3 and tab.count(css(".stars .won")) == 3
  choose_spot(tab, :right)
  expect tab.count(css(".challenges .won")) == 0
}

test "a goal off the teammate lights one star, and its story says why" {
  tab = watch_to_end("arc_-50_706_31_20_102_0_0")
  tab.click("Use this setup")
  kick_and_watch(tab)
  expect text_of(tab, ".earned li") == "Score" and tab.count(css(".stars .won")) == 1
  expect tab.texts(css(".debrief dd"))[2..] == ["–", "Save"]
  expect text_of(tab, "#story").contains(`wins "Score" alone`)
}
