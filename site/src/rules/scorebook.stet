// The record of the player's kicks, which is what the browser keeps.
import json { Json }
import ./kick { Shot }
import ./referee { Outcome }
import ./report { Feat, Report }
import ./spots { Spot }

// Kicks are numbered from 1.
pub data Entry { number: Int, shot: Shot, outcome: Outcome, hidden_seconds: F64, feats: List<Feat> }

pub type Scorebook { pub readonly entries: List<Entry> = [] }
  claim every i, entry in @entries { entry.number == i + 1 }
  // No star is ever won without a goal.
  claim every entry in @entries { entry.outcome == :goal or entry.feats.is_empty() }
  // No method changes or drops a kick that has been recorded.
  claim every method {
    old @entries.size <= @entries.size
      and identical(@entries[..old @entries.size], old @entries[..])
  }

pub Scorebook is Json

pub fn Scorebook.new() -> Scorebook { Scorebook {} }

// The entry has the shot, the outcome that this very shot plays to, and just the stars that it won.
spec fn is_entry_for(entry: Entry, report: Report) -> Bool {
  entry.shot == report.shot
    and entry.outcome == report.shot.play().outcome
    and identical(entry.hidden_seconds, report.hidden_seconds())
    and every feat: Feat {
      entry.feats.count_of(feat) == if report.achieves(feat) { 1 } else { 0 }
    }
}

// Returns the kick's number.
pub fn Scorebook.record(edit self, report: Report) -> Int {
  spec before = old @entries
  claim result == @entries.size == before.size + 1
    and identical(@entries[..before.size], before[..])

  // The count for the kick's own outcome goes up by one, and the other three stay as they were.
  claim every outcome: Outcome {
    count_of(@entries, outcome)
      == count_of(before, outcome) + (if outcome == report.kick.outcome { 1 } else { 0 })
  }

  claim is_entry_for(@entries[before.size], report)

  @entries.push(Entry {
    number: @entries.size + 1,
    shot: report.shot,
    outcome: report.kick.outcome,
    hidden_seconds: report.hidden_seconds(),
    feats: report.feats(),
  })

  @entries.size
}

pub fn count_of(entries: [Entry], outcome: Outcome) -> Int {
  entries.count(entry => entry.outcome == outcome)
}

pub proof fn every_kick_counts_once(entries: [Entry]) {
  claim entries.size
    == count_of(entries, :goal)
      + count_of(entries, :save)
      + count_of(entries, :block)
      + count_of(entries, :miss)

  if entries.size > 0 { every_kick_counts_once(entries[1..]) }
}

pub fn has_star(entries: [Entry], spot: Spot, feat: Feat) -> Bool {
  claim result == any entry in entries { entry.shot.spot == spot and entry.feats.has(feat) }

  entries.any(entry => entry.shot.spot == spot and entry.feats.has(feat))
}

pub fn stars_at(entries: [Entry], spot: Spot) -> Int {
  claim result == [Feat.score, :screen, :fool].count(feat => has_star(entries, spot, feat))

  Feat.all.count(feat => has_star(entries, spot, feat))
}

// A spot where the player hasn't scored shows no stars.
pub proof fn stars_need_a_goal(book: Scorebook, spot: Spot) {
  require every entry in book.entries { entry.shot.spot != spot or entry.outcome != :goal }

  claim stars_at(book.entries, spot) == 0
}
