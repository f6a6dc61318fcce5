// The player's matches, which follow the record, and whether the next kick is for one.
import json { Json }
import storage
import ./rules/match_play { Match, current_match, matches_in }
import ./rules/spots { Spot }
import ./scores
import ./slots { keys_of_slot }

pub table Mode | label: Str {
  practice     | "Practice"
  match_play   | "Match"
}

pub var mode = Mode.practice

pub live all = matches_in(scores.entries)

// The number of the last match that was asked for at each spot. Until a match has a kick, nothing
// else says that it has begun.
data Begun { numbers: Map<Spot, Int> = Map() }
Begun is Json

const begun_key = "matches_begun"
live begun = storage.slot(begun_key, Begun {})

pub fn choose(chosen: Mode) { @mode = chosen }

pub fn current_at(spot: Spot) -> Match { current_match(@all, spot, @begun.value.numbers.get(spot)) }

pub fn begin_next(spot: Spot) {
  current = current_at(spot)
  if current.is_over() {
    @begun.change(it => it.numbers[spot] = current.id.number + 1)
  }
}

// Forgets which matches have begun, since their numbers start again once the kicks are erased.
pub fn forget() {
  // The slot would otherwise keep a value that the browser had no room to save.
  if @begun.has_failed { @begun.set(Begun {}) }
  for key in keys_of_slot(begun_key) { _ = Storage.set(:local, key, none) }
}
