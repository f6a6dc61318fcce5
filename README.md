# What the Keeper Saw

Curl free kicks past a goalkeeper who can react only to the part of the flight that she sees. Every kick is replayed through her eyes, with her changing guess drawn on the goal.

It's a web page written in Stet. Stet's pages are experimental, and this one has been tried only in Chromium.

    stet run --watch    # serves it at http://127.0.0.1:8080 (needs Node 22.15 or later)
    stet test           # runs the tests, some of them in Chromium
    stet test --scripts # also runs test/, which needs Python 3
    stet prove          # proves the claims
    stet release        # writes the site to site/dist

## How to play

1. **Screen.** Drag your teammate into her line of sight, or press "Line him up" (`l`). The guide's dots turn violet where she can't see the ball.
2. **Aim** by dragging on the pitch. The crosshair is where a firm shot would go with no spin.
3. Set the **power**, and choose where the boot **strikes** the ball, which sets the spin.
4. **Kick**, and then scrub through the replay to see what she saw.

There are six spots, with three stars at each, and the coach has a kick that wins all three. Nothing is left to chance, so a kick can be watched again from the log, or sent as a link. Press `?` for the keys.

## Lining him up

"Line him up", or `l`, slides the teammate sideways onto the straight line, seen from above, from the keeper to the ball. She stands 25 cm in front of her goal line, on her mark for the coming kick. He keeps his distance from the goal line, and his place is rounded to a centimeter.

- **Where that would put him too near the wall,** the rule that keeps him a meter from the defenders comes first. He still goes onto the line, but at the nearest distance from the goal line that's allowed, and toward the goal if two are as near. That happens from his opening place at Too close.
- It moves only him, and a second press changes nothing. He can be adjusted from there, and never follows her by himself.
- It works in Practice and in a Match, while a kick is being set up, and does nothing in flight or in a replay. The kick is like any other, and wins the same stars.

## Matches

The page opens in **Practice**. In a **Match** she remembers, so a kick that has scored once may not score again.

- Each spot has its own match. A goal is your point, any other outcome is hers, and the first to three wins. Each spot shows its matches won and lost, once it has any.
- She starts on the spot's usual mark. After each kick she moves 1 m along the line toward the guess that she dived on, or to that guess if it's nearer, rounded to a centimeter. She never stands over 2.5 m from the middle. If she hadn't dived when the kick was decided, which is where its replay ends, she stays, even if she dives a moment later. The outcome makes no difference, and the defenders don't move.
- The line under the score says where she'll stand and why, once the ball has arrived, and goes on saying so through the next kick's flight and any replay. Once she has left her usual mark, it's drawn faintly on the pitch and the plan.
- A match kick counts in the tally and the log, which names its match. It wins no stars.
- An unfinished match waits through practice, other spots, replays and reloads, and a second tab has the same one. It can't be restarted, and leaving in mid-flight doesn't take a kick back. "Start over" erases matches too. Kicks that were saved before there were matches are practice.
- A match kick replays from the mark that she had then, and so does its "With no screen". Its link ends with that mark, in centimeters with right positive, and can't be read if that's beyond 250 either way. The coach always faces her on her usual mark, and "Use this setup" never copies her mark. Watching a kick never touches a match.

## The rules that it keeps

A kick is played out in *ticks*, 240 to the second. Its *film* is the record of every tick, which the replay draws. Her *mark* is where she stands before the kick.

Two things are only tested, for all of these rules:
- That playing a kick never panics or hangs.
- That the page's buttons and keys hand the right values to the proved code, and do nothing else. The exceptions say "Proved of the page" or "Checked by the compiler".

**The keeper's estimate uses only moments when the ball was in her line of sight.**
- Proved: at every tick, her guess is a function of the times and places at which she has seen the ball so far, and of nothing else. A moment counts as seen just when the ball is in front of her and no player's body hides it. A hidden moment never changes her guess, and she has no guess before she has seen the ball.
- Proved: she starts on her mark, and at every tick her steps and her dive are her reaction to her guess, and to nothing else. So two kicks from one mark that have looked the same to her find her in the same place, wherever the ball went while it was hidden. With no guess, she takes no step and begins no dive.
- Proved: she keeps to any dive that she has begun, and otherwise goes just when her guess is on or near the goal and, by her own reckoning, a tick later would be too late. A guess that's half a meter off the goal is never near it.
- Proved, to a millimeter: she dives with her hands aimed at her guess, or 2.7 m straight toward it if it's further than that. No step takes her above 2.2 m/s, or speeds her up away from a guess that's within 3 m of the middle. The proofs suppose that she's within 100 m of the goal and her guess within 1 km, which is tested of real kicks. A dive at a guess that's right at her hands is only tested.
- Only tested: the geometry that says where her eye is and whether a body is in the way (against a slow search, on whole kicks too), that she makes guesses and they're good ones, that she does step toward them, that she reckons her time well, and that her drawn body and gloves get to where she aimed them.

**A goal counts only when the whole ball crosses the line inside the frame.**
- Proved: a kick is a goal just when, at the first tick that all of the ball is behind the line, all of it is between the posts and under the bar. That's judged on the same film that gets drawn.
- Proved: a kick isn't stopped, short of its limit of 15 s, until the ball has gone out of play or been dead for a second. It isn't dead while it's coming, rising or falling at over 0.5 m/s, or is between the posts and within two seconds of being over the line. A goal is called at most a tenth of a second before the ball is in.
- Proved: the ball is never below the grass, either in a film or where the replay says that it arrived.
- Only tested: the ball's flight, its bounces and the net, that it can't jump through a post, that kicks end before the limit, that a film lasts as long as its picture, and that the ball ends up in the drawn net just when it's given as a goal.

**Each kick is recorded as exactly one of goal, save, block or miss.**
- Proved: a kick that isn't a goal is a save, a block or a miss according to its first touch. That's the first thing in its film that the ball hit while it was in play. At each tick, the film has a hit just when the ball has flown into the keeper, a player or the frame, as they are at that tick, and names one that it flew into.
- Proved: a kick starts from its own shot's strike and mark. Its film has that spot's defenders in their places, the teammate where he was put, and nobody else. The replay is of that same kick, and "With no screen" is the same shot with only the teammate left out.
- Proved: a kick is saved with its shot and the outcome that this shot plays to. Each saved kick makes one entry, and raises the count for its own outcome by one and no other. The four counts add up to the number of kicks.
- Proved of the page: only the function that takes a kick asks for one to be recorded, and a kick is handed to the record before it's shown as just taken.
- Only tested: the geometry that says whether the ball overlaps a limb or a post, the shapes of the bodies and where each spot's defenders stand, and that the page saves each kick exactly once and keeps it in order until it's erased, through double clicks, repeated keys, reloads in mid-flight, replays and a second tab.

**Her mark depends only on the spot and the guesses that she dived on earlier in that match.**
- Proved: a match starts on the spot's usual mark, and her mark is worked out from the spot and the guesses saved with that match's kicks, and from nothing else. A match kick is saved with the guess of the dive that its replay shows, or with none if it shows none.
- Proved of each move: with no dive she stays. Otherwise she goes toward her guess, never past it or more than 1 m, and stops short only after the whole meter or at 2.5 m from the middle.
- Only tested: that the moves are made in turn, the rounding of a guess to a centimeter, and that the page plays the coming kick from that mark, draws her there, and keeps it and the score secret until the ball arrives.

**A match's score is exactly its kicks in the log, and it ends at the first three points.**
- Proved: a match has the log's kicks for its spot and number, once each and in order, up to the one that gives a side three points. Goals are the player's points and the rest are hers, and the winner is the side with three.
- Proved: a spot's current match is its latest for as long as that's unfinished. Otherwise it's either that one or one that has had no kicks.
- Only tested: that the page saves each kick under the current match's number and takes none once it's over, "New match", and the counts of matches won and lost.

**A kick replays just as it was played, unless the game's physics has changed since.**
- Proved: a kick is saved with its whole shot, including her mark. That shot is played from that mark, with the screen and without it, and a shot with no mark is played from the usual one.
- Only tested: that a link gives back the same shot and mark, and that "Watch" plays the saved one.

**A saved kick goes only when the player says yes to erasing it.**
- Checked by the compiler: only one file, scores.stet, can write or remove the kicks that this version saves. The rest of the page can change them only by asking it to add a kick or to erase them all.
- Proved of the page: erasing is asked for only by "Start over", after a yes in its dialog.
- Proved of the page: no other button can remove the list of kicks that earlier versions saved.
- Only tested: that "New match" and "Mute" don't write over that list. The proof misses one way to do that, `Storage.set_if_unchanged`, which the compiler refuses everywhere but in those two and "Start over".
- Only tested, with up to 60 kicks: that adding a kick leaves the others as they were, and that scores.stet changes nothing unasked.
- Only tested: that kicks which can't be read are reported, kept, and erased with the rest.

**No star is won without a goal, and a goal off a defender or the teammate wins only "Score".**
- Proved: no entry in the record has a star unless it's a goal, and a spot has no stars until it has a goal. A practice kick wins each star just when it did what the star asks, with the two exceptions below. A match kick wins none.
- Checked as each saved kick is read: one that has a star without a goal, or in a match, is left out.
- Proved: a practice goal whose first touch is a defender or the teammate wins "Score" and nothing else, and has no figure for her guess.
- Proved: a goal off her or the frame wins stars like any other, except that "Fool her" ignores the bounce. It takes a guess, from before the touch, that was 75 cm from where the ball was going.
- Only tested: working out where the ball was going, which is where it would have met the line untouched.

**The replay shows a moment as seen only if she saw the ball then.**
- Proved: a moment is classed as seen just when she saw the ball, and otherwise as hidden or past her. The timeline's stretches of "hidden" and "past her" cover just those moments.
- Only tested: that the page paints each class in its own color. That's read back for the timeline, the caption, the plan and her guess, and not for the dots, the ring or the tint in her view.

**The teammate can only be where the game allows.**
- Proved: in the shot that's being set up, and in one that's read from a link, he's onside, two meters ahead of the ball, and 1.5 m from the middle of every defender. Dropped in such a place, he stays there.
- Checked at run time: that each spot's opening place is allowed. A test tries all six.

**Lining him up moves only the teammate, and twice is the same as once.**
- Proved: he ends up in an allowed place that's within half a centimeter, sideways, of the line from her mark to the ball. He keeps his distance from the goal line if that's allowed, and otherwise changes it as little as he can. If he's on the line already, he doesn't move.
- Proved: the move leaves the spot, the aim, the power and the strike as they were. The compiler checks that it saves nothing.
- Only tested: that the line always has room for him (at every spot and mark), and that the button and the key use her mark for the coming kick, change nothing else, and work only during the setup.

**The line under the score never denies a dive that the player can see.** With no dive in a kick's replay, it says only that she hadn't dived when the kick was decided.
- Only tested, on generated kicks: that the line says so just when the replay has no dive, and otherwise says what she dived for. The replay's own figure "She dived" is about that replay, and says "no" if she went after it ends.

**While the page shows as muted, it makes no sound.** "Mute", in this tab or another, also stops any sound that's playing, within a tenth of a second.
- Checked by the compiler: only one file, sound.stet, can make a sound.
- Only tested, by listening to what goes to the speakers: that each sound is stopped, that a muted kick is silent, and that the next is heard once the sound is back on.

What the page draws and says is only tested, by reading back its text and some of its pixels, and for the layout, in up to twelve sizes of window. So are the times that it gives for how long the ball was hidden. What the sounds are like isn't tested. The proofs about the page rely on Stet's experimental model of one.

## Where the brief was silent

- The ball is seen when its middle is. She can glimpse it between two heads or through a bent arm.
- The replay colors a moment yellow if she sees the ball, violet if a player hides it, and gray once it's past her. Only the violet counts toward "Hidden for".
- A ball that goes in is a goal, whoever touched it. Otherwise the first touch decides between save, block and miss: the keeper's is a save, even if it was going wide, and any other player's is a block, even your teammate's. The frame, or no touch at all, is a miss. A slow or bouncing ball is played out for as long as it may go in.
- When the first touch is hers or the frame's, her guess is measured from where the ball would have met the line untouched, whether or not it goes in. "Behind the net" rings that point for a goal, and draws the ball where it crossed. There's no figure, and no "Fool her", if the ball would never have got there, or if she began her dive only after the touch.
- After a save of a shot on target that was hidden for under 0.1 s, the hint is to move the teammate, unless the first dot of that kick's guide is violet. Then it's to keep the ball hidden for longer.
- A goal whose first touch is a defender or the teammate wins "Score" alone. Like a block, it has no figure for her guess and no dashed line.
- The teammate stays onside, at least a meter from the defenders, and two meters ahead of the ball. He can't be placed anywhere else.
- A kick is recorded as it's struck, and shown in the tally when it arrives. The coach's kicks, shared kicks and replays don't count.
- The record is kept in the browser, with each kick saved by itself, so that a second tab or a crash can't undo one. Kicks that earlier versions saved as one list come first.
- A kick that can't be read is left out, and so is all of an old list that can't. The log then says so, as it does when the browser refuses to read the kicks. They stay where they are until "Start over", which erases them too. If the browser still refuses then, it can't, and either way a refusal is reported until the kicks are next read, as on a reload.
- The record keeps each shot and not its film, so after a change to the physics an old kick may replay differently. It's never regraded: it keeps the outcome and the stars that it was given, even stars that it wouldn't win today. Its replay goes by today's rules, and says so if the outcome or the stars differ.
- A finished match stays on show, in every tab and through reloads, until "New match". No match kick can be taken until then.
- A match kick is saved with its match's number, so one that can't be read is left out of its own match and changes no other.
- If two tabs kick before either has heard of the other, both kicks count, each from the mark that its tab showed. If the first ended the match, the second is in the tally and the log, marked "too late", and is in no match's score.
- A match can't be played until the saved kicks have been read, or while the browser refuses to read them, since that would restart it. Practice goes on.
- The help opens at its title, which has the focus. Tab goes on to "Got it".
- The caption "Behind the net" and the key to her guesses are above that picture, or beside it on a phone held sideways, and never on it. The figure for her guess is above what it measures, or else wherever it leaves that and the ball in view.
- The row of spots slides sideways to show the chosen one's tab, whenever a spot is chosen, a kick is shown, a match ends or the window changes. That never scrolls the page. "Watch" in the log does scroll up to the pitch, and goes far enough to show the tabs too if both fit.
- The plan's hint is whole, and no label there covers her. On a small plan the hint is on two lines below the teammate, and on the smallest it's just "drag him".
- After a high ball, her view comes back down to the pitch once she has seen the last of it, or else in the replay's last 0.15 s.
- A kick is kept secret only in the tab that's showing it. Another tab has it as soon as it's struck.

## The code

- site/src/rules has the game, with no vars or views. Start at kick.stet. The three rules are in film.stet, referee.stet and scorebook.stet, and the claims in kick.stet and report.stet tie them to a shot. Matches are in match_play.stet and mark.stet, and lining him up is in sight_line.stet.
- site/src/draw paints the canvases. Players are drawn from the same capsules that hide the ball and stop it.
- site/src/views has the markup, and setup.stet, playback.stet, scores.stet and matches.stet have the state.

It uses Stet's look, icons, tabs, dialog, toasts, tooltips, shortcuts and data_table. It leaves out extra/gestures, which gives motions for panning and zooming, where these controls need the exact point that's pressed.
