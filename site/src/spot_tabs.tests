import test_tabs { BrowserTab, css, wait }
import ./helpers { holds, kick_and_watch, open_game, text_of, window_of }

with test_tabs

const phone = (390, 844)

fn tab_at(index: Int) -> Text { css("[role=tab]:nth-child({index + 1})") }

// Whether the chosen spot has this title, and all of its tab is on the screen.
fn shows_chosen(tab: BrowserTab, title: Str, size: (Int, Int)) -> Bool {
  wait(300ms)
  chosen = tab.bounding_box(css("[role=tab][aria-selected=true]"))
  text_of(tab, "[role=tab][aria-selected=true]").starts_with(title)
    and holds(tab.bounding_box(css("[role=tablist]")), chosen)
    and holds(window_of(size), chosen)
}

test "on a phone, a link and Watch each bring their spot's tab into view" {
  set_time_limit(2m)
  tab = open_game(address: "/?kick=far_-106_708_10_400_118_-70_60", size: phone)
  expect shows_chosen(tab, "Thirty meters", phone)
  wait(4s)
  tab.click("Use this setup")
  kick_and_watch(tab)
  tab.click(tab_at(0))
  expect shows_chosen(tab, "Edge of the D", phone)
  tab.click("Watch kick 1")
  expect shows_chosen(tab, "Thirty meters", phone)
  expect holds(window_of(phone), tab.bounding_box(css("#stage")))
}
