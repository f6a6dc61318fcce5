// The tally of the player's kicks.
import ../rules/referee { Outcome }
import ../rules/scorebook { count_of }
import ../scores

pub view Tally() {
  <dl class="tally">
    for outcome in Outcome.all {
      <div class={outcome.name}>
        <dt>{outcome.plural}</dt>
        <dd>{count_of(scores.entries, outcome)}</dd>
      </div>
    }
  </dl>
}
