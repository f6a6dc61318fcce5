// No kick is lost to a second tab, or to a browser whose storage has fallen behind.
import random
import test_tabs { BrowserTab, css, wait }
import ./helpers {
  erase_record, kick_and_leave, kick_and_watch, kick_at, open_game, tally, text_of,
}

with test_tabs

test "two tabs that kick at once both get their kicks counted" {
  set_time_limit(2m)
  (one, other) = (open_game(), open_game())
  one.click("Kick")
  kick_at(other, -1.0, 4.5)
  wait(3s)
  expect tally(one) == "0 1 0 1" and tally(other) == "0 1 0 1"
}

// A browser's local storage can fall behind. A tab's copy lags another's writes by a few
// milliseconds, and a browser that's killed comes back without its last minute of them.
fn local_storage_of(tab: BrowserTab) -> Map<Text, Text?> {
  Map.of(tab.stored_keys(:local), key => (key, tab.stored(:local, key)))
}

fn set_back(tab: BrowserTab, earlier: Map<Text, Text?>) {
  for key in tab.stored_keys(:local) {
    tab.store(:local, key, earlier.get(key) else none, is_heard: false)
  }
}

test "a kick isn't lost when another tab kicks before it has heard of it" {
  set_time_limit(2m)
  (one, other) = (open_game(), open_game())
  before = local_storage_of(other)
  one.click("Kick")
  set_back(other, before)
  kick_at(other, -1.0, 4.5)
  wait(3s)
  expect tally(one) == "0 1 0 1" and tally(other) == "0 1 0 1"
}

test "a kick isn't lost when the browser is killed soon after it" {
  tab = open_game()
  before = local_storage_of(tab)
  kick_and_watch(tab)
  set_back(tab, before)
  tab.reload()
  expect tally(tab) == "0 1 0 0"
}

type Step = kick | kick_unheard | reload | erase

// A run takes seconds, so this draws a few long ones.
test "two tabs both list every kick since the last erasing, once and in order" {
  set_time_limit(5m)
  var rng = random.new(u64(each(0..6)))
  tabs = [open_game(), open_game()]

  // Each kick has a power of its own, to know it by.
  var expected = List<Text>()
  for i in 0..10 {
    (tab, step) = (tabs[rng.below(2)], Step.all[rng.below(Step.all.size)])
    before = local_storage_of(tab)
    match step {
      :kick | :kick_unheard => {
        tab.type(css("#power"), "{100 + i}")
        kick_and_leave(tab)
        expected.insert(0, "{expected.size + 1} | {100 + i} km/h")
        if step is :kick_unheard { set_back(tab, before) }
      }
      :reload => tab.reload()
      :erase => if not expected.is_empty() {
        erase_record(tab)
        expected.clear()
      }
    }

    wait(500ms)
    for each_tab in tabs {
      cells = ".log tbody tr:has(button) :is(td:nth-child(1), td:nth-child(4))"
      expect text_of(each_tab, cells) == expected.join(" | ")
    }
  }
}
