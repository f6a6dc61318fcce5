import test_tabs { css }
import ./helpers { kick_and_watch, open_game, tally, text_of }
import ./saved_text { deflection, saved_kick }

with test_tabs

test "a kick still plays when the browser has no room to keep it" {
  tab = open_game()
  tab.set_storage_full(true)
  kick_and_watch(tab)
  expect text_of(tab, ".debrief h2 strong") == "Save" and tally(tab) == "0 1 0 0"
  expect tab.has_text(css("body"), "couldn't be saved")
}

test "a long record keeps every kick as it was, through a kick, Try again and a reload" {
  set_time_limit(2m)
  tab = open_game()
  saved = List.filled_by(60, i => saved_kick(i, deflection(power: 60 + i)))
  for i, text in saved { tab.store_file("kicks/{i}", text.bytes) }
  tab.reload()
  kick_and_watch(tab)
  tab.click("Try again")
  tab.reload()
  expect tally(tab) == "60 1 0 0"
  expect tab.texts(css(".log tbody tr:has(button) td:nth-child(1)"))[0] == "61"
  for i, text in saved { expect tab.stored_file("kicks/{i}")?.text() == text }
}
