import test_tabs { css, role, wait }
import ./helpers { kick_and_watch, open_game, text_of }

with test_tabs

test "a whole turn can be played from the keyboard, and a held key kicks once" {
  tab = open_game()
  tab.key_down("k")
  wait(4s)
  for _ in 0..4 { tab.key_repeat("k") }
  tab.key_up("k")
  expect tab.is_visible("Pause") and text_of(tab, ".tally dd") == "0 | 1 | 0 | 0"
  tab.press("p")
  expect tab.is_visible("Play")
  tab.press("k")
  expect tab.is_enabled("Kick")
  tab.press("c")
  expect text_of(tab, ".source") == "The coach's kick"
}

test "the keys still work after Kick was clicked, and a double click on Try again doesn't kick" {
  tab = open_game()
  kick_and_watch(tab)
  tab.press("p")
  expect tab.is_visible("Play")
  tab.double_click("Try again")
  expect tab.is_enabled("Kick")
}

test "the help opens and closes, and K doesn't kick from behind it" {
  tab = open_game()
  tab.press("?")
  tab.press("k")
  expect tab.is_visible(role(:dialog, "How to play"))
  tab.click("Got it")
  expect tab.count(css("dialog")) == 0 and tab.is_enabled("Kick")
  tab.click("How to play")
  expect tab.is_visible(role(:dialog, "How to play"))
}

test "the help says what a deflected goal wins" {
  tab = open_game()
  tab.click("How to play")
  expect tab.has_text(css(".help"), `is a defender or your teammate wins "Score" alone`)
}

test "random play never breaks the page" {
  set_time_limit(2m)
  open_game().run_random_steps(60)
}

test "muting is remembered, and a muted kick plays out as usual" {
  tab = open_game()
  expect tab.attribute("Mute", "aria-pressed") == "false"
  tab.click("Mute")
  tab.reload()
  expect tab.attribute("Mute", "aria-pressed") == "true"
  kick_and_watch(tab)
}

test "on a phone, nothing runs off the side, and all the controls are in view with the pitch" {
  tab = open_game()
  tab.resize(390, 800)
  for target in [css("#pitch"), css("#plan"), css("#boot"), css("#power"), "Kick"] {
    box = tab.bounding_box(target)
    expect box.y >= 0.0 and box.y + box.height <= 800.0
  }

  expect not tab.overflows_horizontally(css("html"))
  kick_and_watch(tab)
  expect tab.bounding_box(css("#eyes")).y >= 0.0
  expect not tab.overflows_horizontally(css("html"))
}
