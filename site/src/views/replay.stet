// The replay: the keeper's view, her guess on the goal, and a timeline to scrub through.
import icons { Icon }
import ../commentary { moment }
import ../draw/eye_view { draw_replay }
import ../draw/goal_view { draw_guesses }
import ../playback
import ../rules/ball { seconds }
import ../rules/report { Report }
import ../rules/sight { is_hidden, sight_of }
import ../wording { duration }
import ./canvases
import ./resizes

pub view Replay(report: Frozen<Report>) {
  live frame = report.frame_at(playback.time)

  task paint {
    restart on playback.time, playback.showing_count, resizes.count

    if await canvases.brush_for("eyes") is some(brush) {
      draw_replay(brush, report.value, playback.time)
    }

    if await canvases.brush_for("guess") is some(brush) {
      draw_guesses(brush, report.value, @frame)
    }
  }

  <figure class="eyes">
    <canvas id="eyes" role="img" aria-label="The kick, through the keeper's eyes"></canvas>
    <figcaption>"Through her eyes"</figcaption>
    <p id="moment" class.hidden={is_hidden(@frame)} class.past={sight_of(@frame) == :past}>
      {moment(report.value, @frame)}
    </p>
  </figure>
  <figure class="guess">
    <canvas id="guess" role="img" aria-label="Her guess, drawn on the goal"></canvas>
    <ul class="legend">
      <li>"her guesses"</li>
      <li class="dived">"the one she dived on"</li>
      <li class="truth">"the ball"</li>
      if report.diverted_from() is not none { <li class="untouched">"where it was going"</li> }
    </ul>
    <figcaption>"Behind the net"</figcaption>
  </figure>
  <Timeline report={report} tick={@frame.tick}/>
}

view Timeline(report: Frozen<Report>, tick: Int) {
  live hidden_stretches = report.stretches_of(:hidden)
  live past_stretches = report.stretches_of(:past)

  fn percent(ticks: Int) -> F64 { 100.0 * F64(ticks) / F64(max(report.last_tick, 1)) }

  <div class="timeline">
    <button
      class="icon"
      aria-label={if playback.is_running { "Pause" } else { "Play" }}
      on.click={playback.toggle_replay()}
    >
      <Icon name={if playback.is_running { icons.pause } else { icons.play }}/>
    </button>
    <div class="track">
      for i, stretch in @hidden_stretches key i {
        <span
          class="hidden"
          style.left="{percent(stretch.0)}%"
          style.width="{percent(stretch.1 - stretch.0)}%"
        ></span>
      }
      for i, stretch in @past_stretches key i {
        <span
          class="past"
          style.left="{percent(stretch.0)}%"
          style.width="{percent(stretch.1 - stretch.0)}%"
        ></span>
      }
      if report.dive is some(dive) {
        <span class="dive" style.left="{percent(dive.tick)}%">"dives"</span>
      }
      <input
        type="range"
        aria-label="Moment of the flight"
        aria-valuetext={duration(seconds(tick))}
        min="0"
        max={report.last_tick}
        value={tick}
        on.input={playback.scrub_to(value)}
      />
    </div>
    <span id="clock">{duration(seconds(tick))}</span>
    <ul class="legend">
      <li>"seen"</li><li class="hidden">"hidden"</li><li class="past">"past her"</li>
    </ul>
  </div>
}
