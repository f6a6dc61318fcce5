// Saved kicks that can't be read are reported, kept, and erased with the rest.
import test_tabs { css }
import ./helpers { erase_record, kick_and_leave, kick_and_watch, open_game, tally }
import ./saved_text { damaged_kick, damaged_list, deflection, old_list, saved_kick }

with test_tabs

const apology = "Some saved kicks couldn't be read, and aren't counted."

test "a damaged record leaves the game playable" {
  tab = open_game()
  tab.store(:local, "scorebook", damaged_list)
  tab.reload()
  kick_and_watch(tab)
  expect tally(tab) == "0 1 0 0"
}

test "a damaged kick leaves the others in the record, and is erased with them" {
  tab = open_game()
  kick_and_watch(tab)
  tab.store_file("kicks/damaged", damaged_kick.bytes)
  tab.reload()
  expect tally(tab) == "0 1 0 0"
  erase_record(tab)
  expect tab.stored_file("kicks/damaged") is none
}

test "the log owns up to a damaged kick, through another kick and a reload" {
  tab = open_game()
  kick_and_watch(tab)
  expect not tab.is_visible(apology)
  tab.store_file("kicks/damaged", damaged_kick.bytes)
  tab.reload()
  expect tally(tab) == "0 1 0 0" and tab.has_text(css(".log"), apology)
  kick_and_watch(tab)
  expect tally(tab) == "0 2 0 0" and tab.is_visible(apology)
  tab.reload()
  expect tally(tab) == "0 2 0 0" and tab.is_visible(apology)
}

test "a record with only a damaged kick, or only a damaged old list, can be erased" {
  tab = open_game()
  if each(true, false) {
    tab.store_file("kicks/damaged", damaged_kick.bytes)
  } else {
    tab.store(:local, "scorebook", damaged_list)
  }

  tab.reload()
  expect tally(tab) == "0 0 0 0" and tab.is_enabled("Start over") and tab.is_visible(apology)
  tab.click("Start over")
  tab.click("Cancel")
  expect tab.is_enabled("Start over") and tab.is_visible(apology)
  erase_record(tab)
  expect not tab.is_visible(apology)
  tab.reload()
  expect not tab.is_visible(apology) and tab.is_disabled("Start over")
}

type Saved = nothing | sound | garbled | cut_short | forged

// What's stored in each state, given the text of one sound goal.
fn text_for(saved: Saved, sound: Str) -> Text? {
  match saved {
    :nothing => none
    :sound => "{sound}"
    :garbled => "?"
    :cut_short => sound.first_bytes(sound.size / 2)
    :forged => sound.replace(`"goal"`, `"save"`)
  }
}

test "whatever is saved is either counted or owned up to, and stays until it's all erased" {
  set_time_limit(5m)
  (kick, list) = (each(Saved.all), each(Saved.all))
  kick_text = text_for(kick, saved_kick(0, deflection()))
  list_text = text_for(list, old_list([deflection()]))
  is_damaged = [kick, list].any(saved => saved is not (:nothing | :sound))

  tab = open_game()
  if kick_text is some(text) { tab.store_file("kicks/one", text.bytes) }
  tab.store(:local, "scorebook", list_text)
  always(() => is_damaged or not tab.is_visible(apology), () => tab.reload())
  expect tally(tab) == "{[kick, list].count(saved => saved == :sound)} 0 0 0"
  expect tab.is_visible(apology) == is_damaged
  expect tab.is_disabled("Start over") == (kick == :nothing and list == :nothing)

  kick_and_leave(tab)
  expect tab.stored_file("kicks/one")?.text() == kick_text
  expect tab.stored(:local, "scorebook") == list_text

  // No copy is left behind, under any key.
  erase_record(tab)
  expect tally(tab) == "0 0 0 0" and not tab.is_visible(apology)
  expect tab.stored_file("kicks/one") is none
  expect tab.stored_keys(:local).is_empty()
}

test "erasing takes a damaged old list and its earlier copies, even when the browser is full" {
  tab = open_game()
  for key in ["scorebook", "scorebook.unread", "scorebook.replaced"] { tab.store(:local, key, "?") }
  tab.set_storage_full(true)
  erase_record(tab)
  expect not tab.is_visible(apology) and tab.stored_keys(:local).is_empty()
}
