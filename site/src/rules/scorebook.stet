// The record of the player's kicks, and the form in which the browser keeps each one.
import json { Json }
import ./feats { Feat, achieves, feats_of }
import ./kick { Shot }
import ./referee { Outcome }
import ./report { Report }
import ./spots { Coordinate, Place, Spot }

// A kick's part in a match. `guess` is where along the line she dived for, in centimeters, and is
// none if the replay shows no dive.
pub data Turn { match_number: Int, guess: Coordinate? }

// Kicks are numbered from 1.
pub data Entry {
  number: Int,
  shot: Shot,
  outcome: Outcome,
  hidden_seconds: F64,
  feats: List<Feat>,
  turn: Turn? = none,
}

pub type Scorebook { pub readonly entries: List<Entry> = [] }
  claim every i, entry in @entries { entry.number == i + 1 }
  // No star is ever won without a goal.
  claim every entry in @entries { entry.outcome == :goal or entry.feats.is_empty() }
  // Nor is one won in a match.
  claim every entry in @entries { entry.turn is none or entry.feats.is_empty() }

pub Scorebook is Json

pub fn Scorebook.new() -> Scorebook { Scorebook {} }

// Each kick is saved by itself, so that saving one can't overwrite another.
pub type SavedKick {
  taken_at: Moment,
  shot: Shot,
  outcome: Outcome,
  hidden_seconds: F64,
  feats: List<Feat>,
  turn: Turn? = none,
}
  claim @outcome == :goal or @feats.is_empty()
  claim @turn is none or @feats.is_empty()
  claim (@turn is none) == (@shot.match_mark is none)

pub SavedKick is Json

// It goes after all the `earlier` kicks, even if the clock has been put back since them. Only a
// match kick keeps `match_number`.
pub fn SavedKick.new(
  report: Report,
  match_number: Int,
  now: Moment,
  earlier: [SavedKick],
) -> SavedKick {
  // It has the shot, the outcome that this very shot plays to, and just the stars that it won.
  claim result.shot == report.shot and result.outcome == report.shot.play().outcome
  claim identical(result.hidden_seconds, report.hidden_seconds())
  claim every feat: Feat {
    result.feats.count_of(feat)
      == if report.shot.match_mark is none and achieves(report, feat) { 1 } else { 0 }
  }

  // A match kick has the guess of the dive that its replay shows, to the nearest centimeter.
  claim if result.turn is some(turn) {
    turn.match_number == match_number
      and turn.guess == report.dive.map(dive => Place.under(dive.guess.point).x)
  }

  guess = report.dive.map(dive => Place.under(dive.guess.point).x)
  latest = earlier.map(kick => kick.taken_at).max() else now
  SavedKick {
    taken_at: max(now, latest + 1ms),
    shot: report.shot,
    outcome: report.kick.outcome,
    hidden_seconds: report.hidden_seconds(),
    feats: feats_of(report),
    turn: if report.shot.is_in_match() { Turn { match_number, guess } } else { none },
  }
}

spec fn is_entry_for(entry: Entry, kick: SavedKick) -> Bool {
  entry.shot == kick.shot
    and entry.outcome == kick.outcome
    and identical(entry.hidden_seconds, kick.hidden_seconds)
    and entry.feats == kick.feats
    and entry.turn == kick.turn
}

fn in_order(kicks: [SavedKick]) -> List<SavedKick> {
  claim is_permutation(result, kicks)

  kicks.sorted_by(kick => kick.taken_at)
}

// This book with one more entry for each of the kicks, in the order that they were taken.
pub fn Scorebook.followed_by(self, kicks: [SavedKick]) -> Scorebook {
  claim result.entries.size == @entries.size + kicks.size
    and identical(result.entries[..@entries.size], @entries[..])
  claim every i, kick in in_order(kicks) { is_entry_for(result.entries[@entries.size + i], kick) }

  // Each kick raises the count for its own outcome by one, and leaves the other three alone.
  claim every outcome: Outcome {
    count_of(result.entries, outcome)
      == count_of(@entries, outcome) + kicks.count(kick => kick.outcome == outcome)
  }

  var entries = @entries
  ordered = in_order(kicks)
  for done, kick in ordered {
    // The book only grows, by one entry for each kick.
    invariant entries.size == @entries.size + done
      and identical(entries[..@entries.size], @entries[..])
    invariant every outcome: Outcome {
      count_of(entries, outcome)
        == count_of(@entries, outcome) + ordered[..done].count(it => it.outcome == outcome)
    }

    entries.push(Entry {
      number: entries.size + 1,
      shot: kick.shot,
      outcome: kick.outcome,
      hidden_seconds: kick.hidden_seconds,
      feats: kick.feats,
      turn: kick.turn,
    })
  }

  Scorebook { entries }
}

pub fn count_of(entries: [Entry], outcome: Outcome) -> Int {
  entries.count(entry => entry.outcome == outcome)
}

pub proof fn every_kick_counts_once(entries: [Entry]) {
  claim entries.size
    == count_of(entries, :goal)
      + count_of(entries, :save)
      + count_of(entries, :block)
      + count_of(entries, :miss)

  if entries.size > 0 { every_kick_counts_once(entries[1..]) }
}

pub fn has_star(entries: [Entry], spot: Spot, feat: Feat) -> Bool {
  claim result == any entry in entries { entry.shot.spot == spot and entry.feats.has(feat) }

  entries.any(entry => entry.shot.spot == spot and entry.feats.has(feat))
}

pub fn stars_at(entries: [Entry], spot: Spot) -> Int {
  claim result == [Feat.score, :screen, :fool].count(feat => has_star(entries, spot, feat))

  Feat.all.count(feat => has_star(entries, spot, feat))
}

// A spot where the player hasn't scored shows no stars.
pub proof fn stars_need_a_goal(book: Scorebook, spot: Spot) {
  require every entry in book.entries { entry.shot.spot != spot or entry.outcome != :goal }

  claim stars_at(book.entries, spot) == 0
}
