// The panel beside the replay, which says what happened and why.
import icons { Icon }
import ../commentary { change_since, headline, story }
import ../draw/plan_view { draw_plan }
import ../playback
import ../rules/ball { seconds }
import ../rules/feats { feats_of }
import ../rules/keeper_body { eye_of }
import ../rules/report { Report }
import ../setup
import ../sharing
import ../wording { describe_strike, distance, duration, on_the_line }
import ./canvases
import ./resizes
import ./scoreboard { NewMatchButton }

pub view Debrief(report: Frozen<Report>) {
  outcome = report.kick.outcome

  <div class="debrief">
    <div role="status">
      <h2 class={outcome.name}>
        <strong>{outcome.label}</strong><span>{headline(report.value)}</span>
      </h2>
      <p id="story">{story(report.value)}</p>
      if playback.source is :recorded(entry) and change_since(entry, report.value) is some(change) {
        <p class="changed">{change}</p>
      }
    </div>
    if outcome == :goal and playback.source == :taken and not report.shot.is_in_match() {
      <ul class="earned" aria-label="Stars for this kick">
        for feat in feats_of(report.value) { <li>{feat.title}</li> }
      </ul>
    }
    <Figures report={report}/>
    <FlightPlan report={report}/>
    <p id="recipe">
      {describe_strike(report.shot.strike)}
      if report.shot.match_mark is some(mark) { " · her mark was {on_the_line(mark)}" }
    </p>
  </div>
  <footer>
    if playback.source == :taken and setup.is_match_over {
      <NewMatchButton/>
    } else {
      <button class="primary" on.click={playback.back_to_setup()}>
        match playback.source {
          :taken => if report.shot.is_in_match() { "Next kick" } else { "Try again" }
          else => "Your turn"
        }
      </button>
    }
    if playback.source is not (:taken | :coach) {
      <button
        on.click={
          setup.adopt(report.shot)
          playback.back_to_setup()
        }
      >
        "Use this setup"
      </button>
    }
    <button
      aria-label="Copy a link to this kick"
      data-tip="Copy a link to this kick"
      on.click={sharing.copy_link(report.shot)}
    >
      <Icon name={icons.link}/>
    </button>
  </footer>
}

view Figures(report: Frozen<Report>) {
  <dl>
    <div>
      <dt>"Hidden for"</dt>
      <dd>"{duration(report.hidden_seconds())} of {duration(report.flight_seconds())}"</dd>
    </div>
    <div>
      <dt>"She dived"</dt>
      <dd>
        if report.dive is some(dive) { "at {duration(seconds(dive.tick))}" } else { "no" }
      </dd>
    </div>
    <div>
      <dt>"Her guess then"</dt>
      <dd>
        if report.guess_error() is some(error) { "{distance(error)} out" } else { "–" }
      </dd>
    </div>
    <div>
      <dt>"With no screen"</dt>
      <dd class={report.unscreened_outcome.name}>{report.unscreened_outcome.label}</dd>
    </div>
  </dl>
}

view FlightPlan(report: Frozen<Report>) {
  task paint {
    restart on playback.time, playback.showing_count, resizes.count

    brush = await canvases.brush_for("flight") else return
    frame = report.frame_at(playback.time)
    draw_plan(brush, report.shot, eye_of(frame.keeper, frame.tick), report.flight()[..=frame.tick])
  }

  <canvas id="flight" role="img" aria-label="The flight from above"></canvas>
}
