// Kicks that earlier versions saved keep their outcomes and their stars.
import test_tabs { css }
import ./helpers {
  choose_spot, erase_record, kick_and_leave, kick_and_watch, open_game, tab_of, tally, text_of,
  wait_for_replay,
}
import ./rules/referee { Outcome }
import ./rules/spots { Spot }
import ./saved_text { deflection, old_list, saved_kick }

with test_tabs

test "a record that an earlier version saved keeps its kicks and stars" {
  tab = open_game()
  shot = `"shot":{"spot":"far","screen":{"x":-106,"z":708},"strike":{"aim":{"x":10,"y":400},"power":118,"contact":{"right":-70,"above":60}}}`
  goal = `"outcome":"goal","hidden_seconds":0.25,"feats":["score","fool"]`
  block = `"outcome":"block","hidden_seconds":0.0,"feats":[]`
  tab.store(:local, "scorebook", old_list(["{shot},{goal}", "{shot},{block}"]))
  tab.reload()
  expect tally(tab) == "1 0 1 0"
  expect tab.count(css("{tab_of(:far)} .won")) == 2 and tab.count(css(".stars .won")) == 2

  // New kicks follow those, and starting over erases both kinds.
  kick_and_watch(tab)
  expect text_of(tab, ".log tbody td:nth-child(1)") == "3 | 2 | 1"
  expect text_of(tab, ".log tbody td:nth-child(3)") == "Save | Block | Goal"
  erase_record(tab)
  tab.reload()
  expect tally(tab) == "0 0 0 0"
}

test "an old list outlasts a lost match, New match, Mute and a reload" {
  set_time_limit(2m)
  tab = open_game()
  list = old_list([deflection(power: 101), deflection(power: 102)])
  tab.store(:local, "scorebook", list)
  tab.reload()
  tab.click("Match")
  for _ in 0..3 { kick_and_leave(tab) }
  expect text_of(tab, "#match-note") == "You lost the match 0–3."
  for button in ["New match", "Mute", "Line him up"] {
    tab.click(button)
    expect tab.stored(:local, "scorebook") == list
  }

  tab.reload()
  expect text_of(tab, ".log tbody td:nth-child(1)") == "5 | 4 | 3 | 2 | 1"
  expect text_of(tab, ".log tbody td:nth-child(4)")
    == "95 km/h | 95 km/h | 95 km/h | 102 km/h | 101 km/h"
}

test "an old goal off the teammate keeps its three stars, even once it has been watched" {
  tab = open_game()
  tab.store_file("kicks/old", saved_kick(0, deflection()).bytes)
  tab.reload()
  tab.click("Watch kick 1")
  wait_for_replay(tab)
  expect text_of(tab, ".changed")
    == "The game has changed since this kick, which stays in your record with the stars that it won then."
  tab.click("Your turn")
  expect text_of(tab, ".log tbody td:nth-child(7)") == "★★★"
  expect tab.count(css(".challenges .won")) == 3 and tab.count(css(".stars .won")) == 3

  // It was practice, so no match has begun.
  tab.click("Match")
  for spot in Spot.all {
    choose_spot(tab, spot)
    expect text_of(tab, "#score b") == "0–0"
  }
}

// Watches a kick that an earlier version saved with this outcome, and gives the debrief's words.
fn debrief_of_old(shot: Str, outcome: Outcome) -> Text {
  tab = open_game()
  rest = `"hidden_seconds":0.0,"feats":[]`
  fields = "\"shot\":{shot},\"outcome\":\"{outcome.name}\",{rest}"
  tab.store(:local, "scorebook", old_list([fields]))
  tab.click("Watch kick 1")
  wait_for_replay(tab)
  text_of(tab, ".debrief [role=status]")
}

test "an old block that now trickles in is replayed as a goal, and says how it was recorded" {
  set_time_limit(2m)
  shot = `{"spot":"close","screen":{"x":262,"z":1564},"strike":{"aim":{"x":376,"y":168},"power":63,"contact":{"right":-41,"above":77}}}`
  words = debrief_of_old(shot, :block)
  expect words.starts_with("Goal") and words.contains("stays in your record as a block")
}

test "a watched kick names its recorded outcome just when that isn't the one that it plays to" {
  recorded = each(Outcome.all)
  saved_shot =
    `{"spot":"arc","screen":{"x":250,"z":850},"strike":{"aim":{"x":250,"y":170},"power":95}}`
  words = debrief_of_old(saved_shot, recorded)
  expect words.starts_with("Save")
  expect words.cut_text("in your record as a ").1
    == if recorded == :save { none } else { "{recorded.name}." }
}
