// What the help says, and how it and the other dialog open.
import test_tabs { BrowserTab, css, role, wait }
import ./helpers { holds, kick_and_leave, open_game, text_of, window_of, window_sizes }

with test_tabs

test "the help opens and closes, and K doesn't kick from behind it" {
  tab = open_game()
  tab.press("?")
  tab.press("k")
  expect tab.is_visible(role(:dialog, "How to play"))
  tab.click("Got it")
  expect tab.count(css("dialog")) == 0 and tab.is_enabled("Kick")
  tab.click("How to play")
  expect tab.is_visible(role(:dialog, "How to play"))
}

test "the help says what a deflected goal wins" {
  tab = open_game()
  tab.click("How to play")
  expect tab.has_text(css(".help"), `is a defender or your teammate wins "Score" alone`)
}

test "the help explains matches" {
  tab = open_game()
  tab.click("How to play")
  expect tab.has_text(css(".help"), "the first to three wins")
  expect tab.has_text(css(".help"), "toward the guess that she dived on")
  expect tab.has_text(css(".help"), "If she hadn't dived when the kick was decided, she stays.")
}

test "the help mentions Line him up, and lists its key" {
  tab = open_game()
  tab.click("How to play")
  expect tab.has_text(css(".help ol"), `"Line him up", or the L key`)
  expect text_of(tab, ".help :is(dt, dd)").contains("Line him up | L |")
}

fn shows_dialog_title(tab: BrowserTab, size: (Int, Int)) -> Bool {
  wait(500ms)
  title = tab.bounding_box(css("dialog h2"))
  holds(window_of(size), title) and holds(tab.bounding_box(css("dialog")), title)
}

test "the help opens at its title every time, and the keyboard can close it" {
  set_time_limit(2m)
  size = each((1280, 800), (390, 844), (844, 390), (320, 568))
  tab = open_game(size: size)
  tab.click("How to play")
  expect shows_dialog_title(tab, size) and tab.texts(css("dialog h2")) == ["How to beat her"]
  tab.scroll_by(css("dialog"), 0.0, 3000.0)
  expect not shows_dialog_title(tab, size)
  tab.click("Got it")

  tab.press("?")
  expect shows_dialog_title(tab, size)
  tab.press("tab")
  expect tab.is_focused("Got it") and holds(window_of(size), tab.bounding_box("Got it"))
  tab.press("escape")
  expect tab.count(css("dialog")) == 0
}

test "every dialog opens at its title, in every window" {
  set_time_limit(3m)
  tab = open_game()
  kick_and_leave(tab)
  for size in window_sizes {
    tab.resize(size.0, size.1)
    for opener in ["How to play", "Start over"] {
      tab.click(opener)
      expect shows_dialog_title(tab, size)
      tab.press("escape")
    }
  }
}
