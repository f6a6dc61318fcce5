// How to play, and the keyboard's shortcuts.
import widgets/dialog
import widgets/shortcuts
import ../rules/feats { Feat }

pub type Shortcut = kick | line_up | coach | play | help

pub const commands: List<shortcuts.Command<Shortcut>> = [
  shortcuts.Command { id: :kick, label: "Kick, or go back for another", keys: "k" },
  shortcuts.Command { id: :line_up, label: "Line him up", keys: "l" },
  shortcuts.Command { id: :play, label: "Pause or play the replay", keys: "p" },
  shortcuts.Command { id: :coach, label: "Watch the coach", keys: "c" },
  shortcuts.Command { id: :help, label: "Show this help", keys: "?" },
]

pub view Help(on.close) {
  <dialog.Dialog class="help" aria-label="How to play" on.close={on.close()}>
    // A dialog scrolls to whatever has the focus, which would otherwise be its last button.
    <h2 tabindex="-1" autofocus>"How to beat her"</h2>
    <p>
      "The keeper knows nothing about your kick but what she sees of the ball. She needs an eighth "
      "of a second of it to guess at all, and about half a second to read half of the curl. She "
      "dives at the last moment that still gets her there, and then she can't turn back."
    </p>
    <ol>
      <li>
        <b>"Hide it."</b>
        " Drag your teammate between her and the start of the flight. The guide's dots are "
        <span class="seen">"yellow"</span>
        " where she sees the ball, and "
        <span class="hidden">"violet"</span>
        " where she doesn't. He has to stay onside, and a meter from the defenders. "
        `"Line him up", or the L key, slides him onto the line from her to the ball, and along it if `
        "the wall is in the way."
      </li>
      <li>
        <b>"Bend it."</b>
        " The crosshair is where a firm shot would go with no spin, which is also what she'll assume. "
        "So aim outside the post, and curl it back in."
      </li>
      <li>
        <b>"Watch it."</b>
        " The replay shows what she saw, and how her guess moved. Nothing is left to chance, so "
        "change one thing and go again."
      </li>
    </ol>
    <ul class="feats" aria-label="Each spot's stars">
      for feat in Feat.all { <li><b>"{feat.title}. "</b>{feat.task}</li> }
    </ul>
    <p>
      `A goal whose first touch is a defender or your teammate wins "Score" alone. Off the frame or `
      "the keeper, her guess is measured from where the ball was going before the touch."
    </p>
    <h3>"Play a match"</h3>
    <p>
      "Each spot has its own match. A goal is your point, anything else is hers, and the first to "
      "three wins. It waits if you leave, but can't be restarted, and its kicks win no stars."
    </p>
    <p>
      "In a match she remembers. After each kick she moves up to 1 m toward the guess that she dived "
      "on, but never over 2.5 m from the middle. If she hadn't dived when the kick was decided, "
      "she stays. So draw her to one side, and then use the other. Her usual mark is shown faintly."
    </p>
    <shortcuts.Sheet commands={commands}/>
    <p class="muted">
      "Tab to the pitch, the plan or the ball, and the arrow keys make fine changes. Shift makes "
      "them larger."
    </p>
    <footer><button class="primary" on.click={on.close()}>"Got it"</button></footer>
  </dialog.Dialog>
}
