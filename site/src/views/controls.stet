// The panel beside the pitch, while a shot is being set up.
import ../playback
import ../rules/strike { least_power, most_power }
import ../setup
import ../wording { describe_aim, describe_cover, describe_spin }
import ./boot { BootPad }
import ./plan { ScreenPlan }
import ./scoreboard { NewMatchButton }

pub view Controls() {
  live is_kicking = playback.phase == :kicking
  live strike = setup.shot.strike
  live power: Int = @strike.power

  <div class="steps" inert={@is_kicking}>
    <section class="step with-plan">
      <h2><b>"1"</b>"Screen"</h2>
      <output id="cover">{describe_cover(setup.preview)}</output>
      <button
        class="small"
        aria-keyshortcuts="L"
        disabled={@is_kicking}
        on.click={setup.line_up_screen()}
      >
        "Line him up"
      </button>
      <ScreenPlan/>
    </section>
    <section class="step">
      <h2><b>"2"</b>"Aim"</h2>
      <output id="aim">{describe_aim(@strike.aim)}</output>
      <p>"Drag on the pitch. Spin bends the ball off this line."</p>
    </section>
    <section class="step">
      <h2><b>"3"</b><label for="power">"Power"</label></h2>
      <output id="speed" for="power">"{@power} km/h"</output>
      <input
        id="power"
        type="range"
        min={least_power}
        max={most_power}
        value={@power}
        on.input={setup.set_power(value)}
      />
    </section>
    <section class="step with-ball">
      <h2><b>"4"</b>"Strike"</h2>
      <BootPad/>
      <output id="spin">{describe_spin(@strike.contact)}</output>
      <p>"Hit one side to curl it the other way, or the top to dip it."</p>
    </section>
  </div>
  <footer>
    if setup.is_match_over {
      <NewMatchButton/>
    } else {
      <button
        class="primary"
        aria-keyshortcuts="K"
        disabled={not playback.can_kick}
        on.click={playback.take_kick()}
      >
        "Kick"
      </button>
    }
    <button disabled={@is_kicking} on.click={playback.watch_coach()}>"Watch the coach"</button>
  </footer>
}
