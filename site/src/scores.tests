import json
import random
import test_tabs { BrowserTab, css, wait }
import ./helpers {
  choose_spot, erase_record, kick_and_leave, kick_and_watch, kick_at, open_game, set_up_curler,
  tab_of, tally, text_of, wait_for_replay, wait_out_replay, watch_to_end,
}
import ./rules/referee { Outcome }
import ./rules/spots { Spot }

with test_tabs

test "each kick adds one to just its own count, and the counts outlast a reload" {
  set_time_limit(2m)
  tab = open_game()
  expect tally(tab) == "0 0 0 0"
  for (x, y, counts) in [(-1.0, 4.5, "0 0 0 1"), (-2.6, 0.5, "0 0 1 1"), (1.0, 1.5, "0 1 1 1")] {
    kick_at(tab, x, y)
    wait_for_replay(tab)
    expect tally(tab) == counts
    tab.click("Try again")
  }

  set_up_curler(tab)
  kick_and_watch(tab)
  tab.reload()
  expect tally(tab) == "1 1 1 1"
}

test "the tally doesn't give the result away, and a double click or a replay counts once" {
  tab = open_game()
  tab.double_click("Kick")
  wait(1s)
  expect tally(tab) == "0 0 0 0"
  wait(1s)
  expect tally(tab) == "0 1 0 0"
  wait_out_replay(tab)
  tab.click("Play")
  wait(1s)
  expect tally(tab) == "0 1 0 0"
}

test "a kick still counts if the player leaves or reloads while it's in the air" {
  tab = open_game()
  tab.click("Kick")
  choose_spot(tab, :right)
  expect tally(tab) == "0 1 0 0"
  tab.click("Kick")
  tab.reload()
  expect tally(tab) == "0 2 0 0"
}

test "two tabs that kick at once both get their kicks counted" {
  set_time_limit(2m)
  (one, other) = (open_game(), open_game())
  one.click("Kick")
  kick_at(other, -1.0, 4.5)
  wait(3s)
  expect tally(one) == "0 1 0 1" and tally(other) == "0 1 0 1"
}

test "a goal lights the stars that it earned, at its own spot" {
  tab = open_game()
  expect tab.count(css(".won")) == 0
  set_up_curler(tab)
  kick_and_watch(tab)
  expect text_of(tab, ".earned li") == "Score | Unsight her | Fool her"
  tab.click("Try again")
  expect tab.count(css(".challenges .won")) == 3
  expect tab.count(css("{tab_of(:arc)} .won")) == 3 and tab.count(css(".stars .won")) == 3
  choose_spot(tab, :right)
  expect tab.count(css(".challenges .won")) == 0
}

test "a goal off the teammate lights one star, and its story says why" {
  tab = watch_to_end("arc_-50_706_31_20_102_0_0")
  tab.click("Use this setup")
  kick_and_watch(tab)
  expect text_of(tab, ".earned li") == "Score" and tab.count(css(".stars .won")) == 1
  expect tab.texts(css(".debrief dd"))[2..] == ["–", "Save"]
  expect text_of(tab, "#story").contains(`wins "Score" alone`)
}

test "a damaged record leaves the game playable" {
  tab = open_game()
  tab.store(:local, "scorebook", `{"entries":[{"number":"?"}]}`)
  tab.reload()
  kick_and_watch(tab)
  expect tally(tab) == "0 1 0 0"
}

test "the log lists each kick, newest first, and one can be watched and set up again" {
  set_time_limit(2m)
  tab = open_game()
  set_up_curler(tab)
  kick_and_watch(tab)
  choose_spot(tab, :right)
  kick_and_watch(tab)
  expect text_of(tab, ".log tbody tr:first-child td")
    .starts_with("2 | Inside right | Save | 95 km/h")
  expect text_of(tab, ".log tbody tr:last-child td")
    == "1 | Edge of the D | Goal | 108 km/h | 0.25 s | curls left 78%, dips 61% | ★★★ | Watch"

  // A reload puts every spot back to its opening shot.
  tab.reload()
  choose_spot(tab, :center)
  tab.click("Watch kick 1")
  wait_for_replay(tab)
  expect text_of(tab, ".source") == "Your kick 1" and text_of(tab, ".debrief h2 strong") == "Goal"
  expect tab.count(css(".changed")) == 0
  tab.click("Use this setup")
  expect text_of(tab, "output")
    == "hidden for 0.25 s | 5.3 m right, 2.0 m up | 108 km/h | curls left 78%, dips 61%"
  expect tally(tab) == "1 1 0 0"
}

test "the coach's goal isn't the player's, and leaves the setup alone" {
  tab = open_game()
  tab.click("Watch the coach")
  wait_for_replay(tab)
  expect text_of(tab, ".source") == "The coach's kick"
    and text_of(tab, ".debrief h2 strong") == "Goal"
  tab.click("Your turn")
  expect tally(tab) == "0 0 0 0" and tab.count(css(".won")) == 0
  expect text_of(tab, "#spin") == "no spin"
}

test "starting over asks first" {
  tab = open_game()
  expect tab.is_disabled("Start over")
  kick_and_watch(tab)
  tab.click("Start over")
  tab.click("Cancel")
  expect tally(tab) == "0 1 0 0"
  erase_record(tab)
  tab.reload()
  expect tally(tab) == "0 0 0 0"
}

test "a kick still plays when the browser has no room to keep it" {
  tab = open_game()
  tab.set_storage_full(true)
  kick_and_watch(tab)
  expect text_of(tab, ".debrief h2 strong") == "Save" and tally(tab) == "0 1 0 0"
  expect tab.has_text(css("body"), "couldn't be saved")
}

test "pressing K again and again during a kick records it once" {
  tab = open_game()
  for _ in 0..5 {
    tab.press("k")
    wait(300ms)
  }

  wait(1s)
  expect tally(tab) == "0 1 0 0"
}

test "a record that an earlier version saved keeps its kicks and stars" {
  tab = open_game()
  shot = `"shot":{"spot":"far","screen":{"x":-106,"z":708},"strike":{"aim":{"x":10,"y":400},"power":118,"contact":{"right":-70,"above":60}}}`
  goal = `"outcome":"goal","hidden_seconds":0.25,"feats":["score","fool"]`
  block = `"outcome":"block","hidden_seconds":0.0,"feats":[]`
  tab.store(
    :local,
    "scorebook",
    "\{\"entries\":[\{\"number\":1,{shot},{goal}},\{\"number\":2,{shot},{block}}]}",
  )
  tab.reload()
  expect tally(tab) == "1 0 1 0"
  expect tab.count(css("{tab_of(:far)} .won")) == 2 and tab.count(css(".stars .won")) == 2

  // New kicks follow those, and starting over erases both kinds.
  kick_and_watch(tab)
  expect text_of(tab, ".log tbody td:nth-child(1)") == "3 | 2 | 1"
  expect text_of(tab, ".log tbody td:nth-child(3)") == "Save | Block | Goal"
  erase_record(tab)
  tab.reload()
  expect tally(tab) == "0 0 0 0"
}

// The saved fields of a goal off the teammate, with the three stars that one used to win.
fn deflection(power: Int = 102) -> Text {
  place = `"spot":"arc","screen":{"x":-50,"z":706}`
  shot = "\{{place},\"strike\":\{\"aim\":\{\"x\":31,\"y\":20},\"power\":{power}}}"
  result = `"outcome":"goal","hidden_seconds":0.25,"feats":["score","screen","fool"]`
  "\"shot\":{shot},{result}"
}

// A kick as the browser keeps it, taken this many seconds into 2026.
fn saved_kick(second: Int, fields: Str) -> Text {
  taken_at = Moment.from_ms(1_767_225_600_000) + 1s * second
  "\{\"taken_at\":{json.encode(taken_at)},{fields}}"
}

test "an old goal off the teammate keeps its three stars, even once it has been watched" {
  tab = open_game()
  tab.store_file("kicks/old", saved_kick(0, deflection()).bytes)
  tab.reload()
  tab.click("Watch kick 1")
  wait_for_replay(tab)
  expect text_of(tab, ".changed")
    == "The game has changed since this kick, which stays in your record with the stars that it won then."
  tab.click("Your turn")
  expect text_of(tab, ".log tbody td:nth-child(7)") == "★★★"
  expect tab.count(css(".challenges .won")) == 3 and tab.count(css(".stars .won")) == 3

  // It was practice, so no match has begun.
  tab.click("Match")
  for spot in Spot.all {
    choose_spot(tab, spot)
    expect text_of(tab, "#score b") == "0–0"
  }
}

test "an old list outlasts a lost match, New match, Mute and a reload" {
  set_time_limit(2m)
  tab = open_game()
  old_kicks = [1, 2].map(number => "\{\"number\":{number},{deflection(power: 100 + number)}}")
  list = "\{\"entries\":[{old_kicks.join(",")}]}"
  tab.store(:local, "scorebook", list)
  tab.reload()
  tab.click("Match")
  for _ in 0..3 { kick_and_leave(tab) }
  expect text_of(tab, "#match-note") == "You lost the match 0–3."
  for button in ["New match", "Mute", "Line him up"] {
    tab.click(button)
    expect tab.stored(:local, "scorebook") == list
  }

  tab.reload()
  expect text_of(tab, ".log tbody td:nth-child(1)") == "5 | 4 | 3 | 2 | 1"
  expect text_of(tab, ".log tbody td:nth-child(4)")
    == "95 km/h | 95 km/h | 95 km/h | 102 km/h | 101 km/h"
}

test "a long record keeps every kick as it was, through a kick, Try again and a reload" {
  set_time_limit(2m)
  tab = open_game()
  saved = List.filled_by(60, i => saved_kick(i, deflection(power: 60 + i)))
  for i, text in saved { tab.store_file("kicks/{i}", text.bytes) }
  tab.reload()
  kick_and_watch(tab)
  tab.click("Try again")
  tab.reload()
  expect tally(tab) == "60 1 0 0"
  expect tab.texts(css(".log tbody tr:has(button) td:nth-child(1)"))[0] == "61"
  for i, text in saved { expect tab.stored_file("kicks/{i}")?.text() == text }
}

test "a damaged kick leaves the others in the record, and is erased with them" {
  tab = open_game()
  kick_and_watch(tab)
  tab.store_file("kicks/damaged", `{"outcome":"?"}`.bytes)
  tab.reload()
  expect tally(tab) == "0 1 0 0"
  erase_record(tab)
  expect tab.stored_file("kicks/damaged") is none
}

const apology = "Some saved kicks couldn't be read, and aren't counted."

test "the log owns up to a damaged kick, through another kick and a reload" {
  tab = open_game()
  kick_and_watch(tab)
  expect not tab.is_visible(apology)
  tab.store_file("kicks/damaged", `{"outcome":"?"}`.bytes)
  tab.reload()
  expect tally(tab) == "0 1 0 0" and tab.has_text(css(".log"), apology)
  kick_and_watch(tab)
  expect tally(tab) == "0 2 0 0" and tab.is_visible(apology)
  tab.reload()
  expect tally(tab) == "0 2 0 0" and tab.is_visible(apology)
}

test "a record with only a damaged kick, or only a damaged old list, can be erased" {
  tab = open_game()
  if each(true, false) {
    tab.store_file("kicks/damaged", `{"outcome":"?"}`.bytes)
  } else {
    tab.store(:local, "scorebook", `{"entries":[{"number":"?"}]}`)
  }

  tab.reload()
  expect tally(tab) == "0 0 0 0" and tab.is_enabled("Start over") and tab.is_visible(apology)
  tab.click("Start over")
  tab.click("Cancel")
  expect tab.is_enabled("Start over") and tab.is_visible(apology)
  erase_record(tab)
  expect not tab.is_visible(apology)
  tab.reload()
  expect not tab.is_visible(apology) and tab.is_disabled("Start over")
}

type Saved = nothing | sound | garbled | cut_short | forged

// What's stored in each state, given the text of one sound goal.
fn text_for(saved: Saved, sound: Str) -> Text? {
  match saved {
    :nothing => none
    :sound => "{sound}"
    :garbled => "?"
    :cut_short => sound.first_bytes(sound.size / 2)
    :forged => sound.replace(`"goal"`, `"save"`)
  }
}

test "whatever is saved is either counted or owned up to, and stays until it's all erased" {
  set_time_limit(5m)
  (kick, list) = (each(Saved.all), each(Saved.all))
  kick_text = text_for(kick, saved_kick(0, deflection()))
  list_text = text_for(list, "\{\"entries\":[\{\"number\":1,{deflection()}}]}")
  is_damaged = [kick, list].any(saved => saved is not (:nothing | :sound))

  tab = open_game()
  if kick_text is some(text) { tab.store_file("kicks/one", text.bytes) }
  tab.store(:local, "scorebook", list_text)
  always(() => is_damaged or not tab.is_visible(apology), () => tab.reload())
  expect tally(tab) == "{[kick, list].count(saved => saved == :sound)} 0 0 0"
  expect tab.is_visible(apology) == is_damaged
  expect tab.is_disabled("Start over") == (kick == :nothing and list == :nothing)

  kick_and_leave(tab)
  expect tab.stored_file("kicks/one")?.text() == kick_text
  expect tab.stored(:local, "scorebook") == list_text

  // No copy is left behind, under any key.
  erase_record(tab)
  expect tally(tab) == "0 0 0 0" and not tab.is_visible(apology)
  expect tab.stored_file("kicks/one") is none
  expect tab.stored_keys(:local).is_empty()
}

test "erasing takes a damaged old list and its earlier copies, even when the browser is full" {
  tab = open_game()
  for key in ["scorebook", "scorebook.unread", "scorebook.replaced"] { tab.store(:local, key, "?") }
  tab.set_storage_full(true)
  erase_record(tab)
  expect not tab.is_visible(apology) and tab.stored_keys(:local).is_empty()
}

// Watches a kick that an earlier version saved with this outcome, and gives the debrief's words.
fn debrief_of_old(shot: Str, outcome: Outcome) -> Text {
  tab = open_game()
  rest = `"hidden_seconds":0.0,"feats":[]`
  entry = "\{\"number\":1,\"shot\":{shot},\"outcome\":\"{outcome.name}\",{rest}}"
  tab.store(:local, "scorebook", "\{\"entries\":[{entry}]}")
  tab.click("Watch kick 1")
  wait_for_replay(tab)
  text_of(tab, ".debrief [role=status]")
}

test "an old block that now trickles in is replayed as a goal, and says how it was recorded" {
  set_time_limit(2m)
  shot = `{"spot":"close","screen":{"x":262,"z":1564},"strike":{"aim":{"x":376,"y":168},"power":63,"contact":{"right":-41,"above":77}}}`
  words = debrief_of_old(shot, :block)
  expect words.starts_with("Goal") and words.contains("stays in your record as a block")
}

test "a watched kick names its recorded outcome just when that isn't the one that it plays to" {
  recorded = each(Outcome.all)
  saved_shot =
    `{"spot":"arc","screen":{"x":250,"z":850},"strike":{"aim":{"x":250,"y":170},"power":95}}`
  words = debrief_of_old(saved_shot, recorded)
  expect words.starts_with("Save")
  expect words.cut_text("in your record as a ").1
    == if recorded == :save { none } else { "{recorded.name}." }
}

// A browser's local storage can fall behind. A tab's copy lags another's writes by a few
// milliseconds, and a browser that's killed comes back without its last minute of them.
fn local_storage_of(tab: BrowserTab) -> Map<Text, Text?> {
  Map.of(tab.stored_keys(:local), key => (key, tab.stored(:local, key)))
}

fn set_back(tab: BrowserTab, earlier: Map<Text, Text?>) {
  for key in tab.stored_keys(:local) {
    tab.store(:local, key, earlier.get(key) else none, is_heard: false)
  }
}

test "a kick isn't lost when another tab kicks before it has heard of it" {
  set_time_limit(2m)
  (one, other) = (open_game(), open_game())
  before = local_storage_of(other)
  one.click("Kick")
  set_back(other, before)
  kick_at(other, -1.0, 4.5)
  wait(3s)
  expect tally(one) == "0 1 0 1" and tally(other) == "0 1 0 1"
}

test "a kick isn't lost when the browser is killed soon after it" {
  tab = open_game()
  before = local_storage_of(tab)
  kick_and_watch(tab)
  set_back(tab, before)
  tab.reload()
  expect tally(tab) == "0 1 0 0"
}

type Step = kick | kick_unheard | reload | erase

// A run takes seconds, so this draws a few long ones.
test "two tabs both list every kick since the last erasing, once and in order" {
  set_time_limit(5m)
  var rng = random.new(u64(each(0..6)))
  tabs = [open_game(), open_game()]

  // Each kick has a power of its own, to know it by.
  var expected = List<Text>()
  for i in 0..10 {
    (tab, step) = (tabs[rng.below(2)], Step.all[rng.below(Step.all.size)])
    before = local_storage_of(tab)
    match step {
      :kick | :kick_unheard => {
        tab.type(css("#power"), "{100 + i}")
        kick_and_leave(tab)
        expected.insert(0, "{expected.size + 1} | {100 + i} km/h")
        if step is :kick_unheard { set_back(tab, before) }
      }
      :reload => tab.reload()
      :erase => if not expected.is_empty() {
        erase_record(tab)
        expected.clear()
      }
    }

    wait(500ms)
    for each_tab in tabs {
      cells = ".log tbody tr:has(button) :is(td:nth-child(1), td:nth-child(4))"
      expect text_of(each_tab, cells) == expected.join(" | ")
    }
  }
}
