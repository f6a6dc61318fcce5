# What the Keeper Saw

Curl free kicks past a goalkeeper who can react only to the part of the flight that she sees. Every kick is replayed through her eyes, with her changing guess drawn on the goal.

It's a web page written in Stet. Stet's pages are experimental, and this one has been tried only in Chromium.

    stet run --watch    # serves it at http://127.0.0.1:8080 (needs Node 22.15 or later)
    stet test           # runs the tests, some of them in Chromium
    stet prove          # proves the claims
    stet release        # writes the site to site/dist

## How to play

1. **Screen.** Drag your teammate into her line of sight. The guide's dots turn violet where she can't see the ball.
2. **Aim** by dragging on the pitch. The crosshair is where a firm shot would go with no spin.
3. Set the **power**, and choose where the boot **strikes** the ball, which sets the spin.
4. **Kick**, and then scrub through the replay to see what she saw.

There are six spots, with three stars at each, and the coach has a kick that wins all three. Nothing is left to chance, so a kick can be watched again from the log, or sent as a link. Press `?` for the keys.

## The rules that it keeps

**The keeper's estimate uses only moments when the ball was in her line of sight.**
- Proved: at every tick, her guess is a function of the times and places at which she has seen the ball so far, and of nothing else. A moment counts as seen just when the ball is in front of her and no player's body hides it. A hidden moment never changes her guess, and she has no guess before she has seen the ball.
- Proved: she dives only on the guess that she had at that moment. Each time that she decides, she keeps to any dive that she has begun, and otherwise goes just when her guess is on or near the goal and, by her own reckoning, a tick later would be too late.
- Only tested: the geometry that says whether a body is in the way (against a slow search), that her guesses are good ones, that she gets to decide at every tick, and that her dive gets her there.

**A goal counts only when the whole ball crosses the line inside the frame.**
- Proved: a kick is a goal just when, at the first tick that all of the ball is behind the line, all of it is between the posts and under the bar. That's claimed of the same frames that get drawn.
- Only tested: the ball's flight and its bounces, and that it ends up in the drawn net just when it's given as a goal.

**Each kick is recorded as exactly one of goal, save, block or miss.**
- Proved: recording a kick adds one entry, raises the count for its own outcome by one, and leaves the other counts and the earlier entries alone. The four counts add up to the number of kicks. A kick that isn't a goal is a save, a block or a miss according to its first touch.
- Only tested: finding that first touch, and that the page records each kick once, through double clicks, reloads in mid-flight, replays and a second tab.

It's also proved that no star is won without a goal, that the functions behind dragging, stepping and links give the teammate only a place that the game allows, and that the page erases your record only after a yes in its dialog. What the page draws and says is only tested, by reading back its text and some of its pixels. The sound isn't tested, beyond its not breaking the page.

## Where the brief was silent

- The ball is seen when its middle is. She can glimpse it between two heads or through a bent arm.
- A ball that goes in is a goal, whoever touched it. Otherwise the first touch decides: the keeper's is a save, even if it was going wide, and any other player's is a block, even your teammate's. The frame, or no touch at all, is a miss.
- The teammate stays onside, at least a meter from the defenders, and two meters ahead of the ball. He can't be placed anywhere else.
- A kick is recorded as it's struck, and shown in the tally when it arrives. The coach's kicks, shared kicks and replays don't count.
- The record is kept in the browser, which has no lock on it, so two tabs that kick within a few milliseconds can lose one. It keeps each shot and not its film, so after a change to the physics an old kick may replay differently.

## The code

- site/src/rules has the game, with no vars or views. Start at kick.stet. The three rules are in film.stet, referee.stet and scorebook.stet.
- site/src/draw paints the canvases. Players are drawn from the same capsules that hide the ball and stop it.
- site/src/views has the markup, and setup.stet, playback.stet and scores.stet have the state.

It uses Stet's look, icons, tabs, dialog, toasts, tooltips, shortcuts and data_table. It leaves out extra/gestures, which gives motions for panning and zooming, where these controls need the exact point that's pressed.
