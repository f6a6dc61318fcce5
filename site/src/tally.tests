// Each kick that the player takes is counted once, and no other is.
import test_tabs { css, wait }
import ./helpers {
  choose_spot, kick_and_watch, kick_at, open_game, set_up_curler, tally, text_of, wait_for_replay,
  wait_out_replay,
}

with test_tabs

test "each kick adds one to just its own count, and the counts outlast a reload" {
  set_time_limit(2m)
  tab = open_game()
  expect tally(tab) == "0 0 0 0"
  for (x, y, counts) in [(-1.0, 4.5, "0 0 0 1"), (-2.6, 0.5, "0 0 1 1"), (1.0, 1.5, "0 1 1 1")] {
    kick_at(tab, x, y)
    wait_for_replay(tab)
    expect tally(tab) == counts
    tab.click("Try again")
  }

  set_up_curler(tab)
  kick_and_watch(tab)
  tab.reload()
  expect tally(tab) == "1 1 1 1"
}

test "the tally doesn't give the result away, and a double click or a replay counts once" {
  tab = open_game()
  tab.double_click("Kick")
  wait(1s)
  expect tally(tab) == "0 0 0 0"
  wait(1s)
  expect tally(tab) == "0 1 0 0"
  wait_out_replay(tab)
  tab.click("Play")
  wait(1s)
  expect tally(tab) == "0 1 0 0"
}

test "pressing K again and again during a kick records it once" {
  tab = open_game()
  for _ in 0..5 {
    tab.press("k")
    wait(300ms)
  }

  wait(1s)
  expect tally(tab) == "0 1 0 0"
}

test "a kick still counts if the player leaves or reloads while it's in the air" {
  tab = open_game()
  tab.click("Kick")
  choose_spot(tab, :right)
  expect tally(tab) == "0 1 0 0"
  tab.click("Kick")
  tab.reload()
  expect tally(tab) == "0 2 0 0"
}

test "the coach's goal isn't the player's, and leaves the setup alone" {
  tab = open_game()
  tab.click("Watch the coach")
  wait_for_replay(tab)
  expect text_of(tab, ".source") == "The coach's kick"
    and text_of(tab, ".debrief h2 strong") == "Goal"
  tab.click("Your turn")
  expect tally(tab) == "0 0 0 0" and tab.count(css(".won")) == 0
  expect text_of(tab, "#spin") == "no spin"
}
