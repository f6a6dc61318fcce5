// Matches. Nothing is kept of one but its kicks, so its score and her mark are read from the log.
import ./mark { mark_after }
import ./scorebook { Entry }
import ./spots { Coordinate, Mark, Spot }

const winning_points = 3

// Each spot's matches are numbered from 1.
pub data MatchId { spot: Spot, number: Int }

pub type Side = player | keeper

pub fn match_of(entry: Entry) -> MatchId? {
  MatchId { spot: entry.shot.spot, number: (try entry.turn).match_number }
}

spec fn kicks_of(id: MatchId, entries: [Entry]) -> [Entry] {
  entries.filter(entry => entry.shot.spot == id.spot and entry.turn?.match_number == id.number)
}

spec fn goals_in(kicks: [Entry]) -> Int { kicks.count(kick => kick.outcome == :goal) }
spec fn stops_in(kicks: [Entry]) -> Int { kicks.count(kick => kick.outcome != :goal) }
spec fn is_decided(kicks: [Entry]) -> Bool { goals_in(kicks) >= 3 or stops_in(kicks) >= 3 }

pub type Match { pub readonly id: MatchId, pub readonly kicks: List<Entry> = [] }
  // It was still open before its last kick.
  claim @kicks.is_empty() or not is_decided(@kicks[..@kicks.size - 1])
  claim goals_in(@kicks) <= 3 and stops_in(@kicks) <= 3 and @kicks.size <= 5

pub fn Match.points(self, side: Side) -> Int {
  claim result == if side == :player { goals_in(@kicks) } else { stops_in(@kicks) }

  @kicks.count(kick => (kick.outcome == :goal) == (side == :player))
}

pub fn Match.winner(self) -> Side? {
  claim (result == :player) == (goals_in(@kicks) == 3)
  claim (result == :keeper) == (stops_in(@kicks) == 3)

  Side.all.first_where(side => @points(side) == winning_points)
}

pub fn Match.is_over(self) -> Bool {
  claim result == is_decided(@kicks)

  @winner() is not none
}

// What she dived for at each kick.
pub fn Match.guesses(self) -> List<Coordinate?> { @kicks.map(kick => kick.turn?.guess) }

// Where she stands for the coming kick, which after the last is the first of another match.
pub fn Match.mark(self) -> Mark {
  claim if is_decided(@kicks) or @kicks.is_empty() { result == @id.spot.usual_mark }
  claim if not is_decided(@kicks) {
    result == mark_after(@id.spot, @kicks.map(kick => kick.turn?.guess))
  }

  if @is_over() { @id.spot.usual_mark } else { mark_after(@id.spot, @guesses()) }
}

// The match has its kicks from the log, once each and in order, and stops short of the last of them
// only if it's decided.
spec fn is_read_from(played: Match, entries: [Entry]) -> Bool {
  logged = kicks_of(played.id, entries)
  played.kicks.size <= logged.size
    and identical(played.kicks[..], logged[..played.kicks.size])
    and (played.kicks.size == logged.size or is_decided(played.kicks))
}

// Every match that has a kick in the log.
pub fn matches_in(entries: [Entry]) -> Map<MatchId, Match> {
  claim every id: MatchId { result.has(id) == not kicks_of(id, entries).is_empty() }
  claim every id, played in result { played.id == id and is_read_from(played, entries) }

  var matches = Map<MatchId, Match>()
  for done, entry in entries {
    invariant every id: MatchId {
      matches.has(id) == not kicks_of(id, entries[..done]).is_empty()
    }

    invariant every id, played in matches {
      played.id == id and is_read_from(played, entries[..done])
    }

    id = match_of(entry) else continue
    edit played = matches.get_or_insert(id, Match { id })

    // A kick can come after the end only from a tab that hadn't yet heard of that.
    if not played.is_over() { played.kicks.push(entry) }
  }

  matches
}

spec fn is_latest(id: MatchId, spot: Spot, matches: Map<MatchId, Match>) -> Bool {
  id.spot == spot and every other, _ in matches { other.spot != spot or other.number <= id.number }
}

// The spot's latest match, or the next if that's over and the player has asked for another. `begun`
// is the number of the last match that they asked for.
pub fn current_match(matches: Map<MatchId, Match>, spot: Spot, begun: Int?) -> Match {
  // An unfinished match can't be restarted, whatever has been asked for.
  claim every id, played in matches {
    if is_latest(id, spot, matches) and not is_decided(played.kicks) { identical(result, played) }
  }

  // A match that isn't the latest in the log is one that has had no kicks.
  claim (any id, played in matches { is_latest(id, spot, matches) and identical(result, played) })
    or (result.id.spot == spot and result.kicks.is_empty() and not matches.has(result.id))

  number = matches.keys().filter(id => id.spot == spot).map(id => id.number).max() else 1
  id = MatchId { spot, number }
  latest = matches.get(id) else return Match { id }
  if latest.is_over() and begun == number + 1 {
    Match { id: MatchId { spot, number: number + 1 } }
  } else {
    latest
  }
}

pub fn wins_at(matches: Map<MatchId, Match>, spot: Spot, side: Side) -> Int {
  matches.count((id, played) => id.spot == spot and played.winner() == side)
}
