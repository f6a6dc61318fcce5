// The choice between practice and a match, and how the match stands.
import ../commentary { match_note }
import ../matches { Mode }
import ../playback
import ../rules/match_play { Match, wins_at }
import ../rules/spots { Spot }
import ../scores
import ../setup

pub view ModeSwitch() {
  <div class="segmented" role="group" aria-label="Practice or match">
    for mode in Mode.all {
      <button
        aria-pressed={matches.mode == mode}
        on.click={
          playback.back_to_setup()
          matches.choose(mode)
        }
      >
        {mode.label}
      </button>
    }
  </div>
}

pub view Scoreboard(current: Match) {
  <div class="scoreboard" role="status">
    if scores.is_read {
      <p id="score">
        "You " <b>"{current.points(:player)}–{current.points(:keeper)}"</b> " Keeper"
      </p>
      <ol aria-label="This match's kicks">
        for kick in current.kicks key kick.number {
          <li class={kick.outcome.name}>{kick.outcome.label}</li>
        }
      </ol>
      <p id="match-note" class.result={current.is_over()}>{match_note(current)}</p>
    } else {
      <p id="match-note">"The match waits until your saved kicks can be read."</p>
    }
  </div>
}

pub view MatchCount(spot: Spot) {
  live won = wins_at(matches.all, spot, :player)
  live lost = wins_at(matches.all, spot, :keeper)

  if @won + @lost > 0 {
    <small class="match-count">"{@won} won, {@lost} lost"</small>
  }
}

pub view NewMatchButton() {
  <button
    class="primary"
    disabled={playback.phase == :kicking}
    on.click={
      playback.back_to_setup()
      matches.begin_next(setup.shot.spot)
    }
  >
    "New match"
  </button>
}
