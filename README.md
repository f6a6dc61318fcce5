# What the Keeper Saw

This is a game about hiding the ball at a free kick. You curl it past a goalkeeper who can react only to the part of the flight that she sees. Every kick is then replayed through her eyes, with her changing guess drawn on the goal.

It's a web page written in Stet. Stet's pages are experimental, and this one has been tried only in Chromium.

## Your first kick

Serve the page from this folder, which needs Node 22.15 or later:

    stet run --watch

Then open <http://127.0.0.1:8080/?kick=arc_-40_700_530_200_108_78_61>. That plays a clean goal. The ball is hidden for 0.25 s of its 0.98 s, and her guess is 88 cm out. When the replay begins, press "Use this setup" and then "Kick", and you'll score the same goal and win three stars.

Press "Try again" to set up a kick of your own:

1. **Screen** her by dragging your teammate into her line of sight, or by pressing "Line him up". The guide's dots turn violet where she can't see the ball.
2. **Aim** by dragging on the pitch. The crosshair is where a firm shot would go with no spin.
3. Set the **power**, and choose where the boot **strikes** the ball, which sets the spin.
4. **Kick**, and then scrub through the replay to see what she saw.

There are six spots, with three stars at each, and the coach has a kick that wins all three. The page opens in Practice. In a Match she remembers, so a kick that has scored once may not score again. Press `?` for the help and the keys.

## What's proved, and what's only tested

It's proved that she guesses only from what she has seen, that a goal needs the whole ball over the line and inside the frame, and that each kick has exactly one outcome. So are the rules for stars, match scores, her moves in a match and the teammate's place, and that "Start over" erases only after a yes. Proofs about the page rely on Stet's experimental model of one.

These are only tested, for every rule below:

- The physics and the geometry are right, and playing a kick never panics or hangs.
- The buttons and keys hand the right values to the proved code, and do nothing else. The exceptions say "Proved of the page" or "Checked by the compiler".
- The page draws and says the right things, including how long the ball was hidden. Tests read back its text and some of its pixels, and its layout in up to twelve sizes of window.

What the sounds are like isn't tested.

## Known limits

- A save can be said to have been "going to miss anyway" when the ball would have gone in off the post, as in `?kick=right_-250_850_-367_69_111_0_0`.
- A saved kick that's damaged is left out of its match, which can reopen that match after it has finished.
- If the browser has no room to save a kick, the page says so and plays on, but a reload loses that kick, even in a match.

## The rules

The thirteen main rules are in bold. Each is followed by its details, and then by how it's checked.

The player sets up a *shot*, and its kick is played out in *ticks*, 240 to the second. Its *film* is the record of every tick, which the replay draws. Its *first touch* is the first thing in the film that the ball hit while it was in play. The keeper's *mark* is where she stands before the kick, 25 cm in front of her goal line.

### The keeper

**The keeper's estimate uses only moments when the ball was in her line of sight.** The ball is seen when its middle is, so she can glimpse it between two heads or through a bent arm.

- Proved: her guess depends only on the times and places at which she has seen the ball so far. She sees it just when it's in front of her and no player's body hides it. A hidden moment never changes her guess, and she has none before she has seen the ball.
- Proved: she starts on her mark, and her steps and her dive react to her guess alone. So two kicks from one mark that have looked the same to her find her in the same place. With no guess, she takes no step and begins no dive.
- Proved: she keeps to any dive that she has begun. Otherwise she goes just when her guess is on or near the goal and, by her own reckoning, a tick later would be too late. Half a meter off the goal is never near it.
- Proved, to a millimeter: she dives with her hands aimed at her guess, or 2.7 m straight toward it if it's further than that. No step takes her above 2.2 m/s, or speeds her up away from a guess that's within 3 m of the middle. This supposes that she's within 100 m of the goal and her guess within 1 km, which is tested of real kicks.
- Only tested: where her eye is and whether a body is in the way (against a slow search, on whole kicks too), that she makes good guesses, steps toward them and reckons her time well, a dive at a guess that's right at her hands, and that her drawn body and gloves get to where she aimed them.

### Outcomes

**A goal counts only when the whole ball crosses the line inside the frame.** It counts whoever touched it.

- Proved: a kick is a goal just when, at the first tick that all of the ball is behind the line, all of it is between the posts and under the bar. That's judged on the same film that gets drawn, and is called at most a tenth of a second before the ball is in.
- Proved: a slow or bouncing ball is played out, for up to 15 s, until it has gone out of play or been dead for a second. It isn't dead while it's coming, rising or falling at over 0.5 m/s, or is between the posts and within two seconds of being over the line.
- Proved: the ball is never below the grass, either in a film or where the replay says that it went in or was going.
- Only tested: the ball's flight, its bounces and the net, that it can't jump through a post, that kicks end before the limit, that a film lasts as long as its picture, and that the ball ends up in the drawn net just when it's a goal.

**Each kick is recorded as exactly one of goal, save, block or miss.** If it isn't a goal, its first touch decides. The keeper's is a save, even if the ball was going wide, and any other player's is a block, even your teammate's. The frame, or no touch at all, is a miss.

A kick is recorded as it's struck. The tab that's showing it keeps it secret until the ball arrives, while another tab has it at once. The coach's kicks, shared kicks and replays don't count.

- Proved: the first touch decides as above. At each tick, the film has a hit just when the ball has flown into the keeper, a player or the frame, as they are at that tick, and names one that it flew into.
- Proved: a kick starts from its own shot's strike and mark. Its film has that spot's defenders in their places, the teammate where he was put, and nobody else.
- Proved: a kick is saved with the outcome that its shot plays to. Each saved kick makes one entry, and raises the count for its own outcome by one and no other. The four counts add up to the number of kicks.
- Proved of the page: only the function that takes a kick asks for one to be recorded, and it's handed to the record before it's shown as just taken.
- Only tested: whether the ball overlaps a limb or a post, the shapes of the bodies, where each spot's defenders stand, and that the page saves each kick exactly once and keeps it in order until it's erased, through double clicks, repeated keys, reloads in mid-flight, replays and a second tab.

### The teammate

**The teammate can only be where the game allows.**

- Proved: in the shot that's being set up, and in one that's read from a link, he's onside, two meters ahead of the ball, and a meter from every defender (1.5 m from his middle). Dropped in such a place, he stays there.
- Checked at run time: each spot's opening place is allowed. A test tries all six.

**Lining him up moves only the teammate, and twice is the same as once.** "Line him up", or `l`, slides him sideways onto the straight line, seen from above, from her mark for the coming kick to the ball. It works in Practice and in a Match, but only while a kick is being set up. He can be adjusted from there, and never follows her by himself. The kick is like any other, and wins the same stars.

- Proved: he ends up on that line, to the nearest centimeter sideways, and doesn't move if he's on it already. He keeps his distance from the goal line unless that's too near the wall, as it is from his opening place at Too close. Then he takes the nearest distance that's allowed, and goes toward the goal if two are as near.
- Proved: the spot, the aim, the power and the strike stay as they were. The compiler checks that the move saves nothing.
- Only tested: that the line always has room for him (at every spot and mark), and that the button and the key use the right mark, change nothing else, and work only during the setup.

### Stars

**No star is won without a goal, and a goal off a defender or the teammate wins only "Score".** Any practice goal wins "Score". Unless its first touch was theirs, it also wins "Unsight her" if she'd have saved it without your screen, and "Fool her" if the guess that she dived on was at least 75 cm out. A match kick wins no stars.

When the first touch is hers or the frame's, her guess is measured from where the ball would have met the line untouched, whether or not it goes in. There's no figure for her guess, and no "Fool her", if the ball would never have got there, if she began her dive only after the touch, or if the first touch was another player's.

- Proved: stars are won, and her guess is measured, just as above. No entry in the record has a star unless it's a goal, and a spot has none until it has a goal.
- Checked as each saved kick is read: one that has a star without a goal, or in a match, is left out.
- Only tested: working out where the ball would have met the line untouched.

### Replays and links

**A kick replays just as it was played, unless the game's physics has changed since.** Nothing is left to chance, so a kick can be watched again from the log, or sent as a link. A match kick replays from the mark that she had then. Its link ends with that mark, in centimeters with right positive, and can't be read if that's beyond 250 either way. "Use this setup" never copies her mark, and the coach always faces her on her usual one.

The record keeps each shot and not its film. An old kick is never regraded: it keeps its outcome and its stars, even stars that it wouldn't win today. Its replay goes by today's rules, and says so if either differs.

- Proved: a kick is saved with its whole shot, including her mark. The replay is of that shot, played from that mark, or from the usual one if it has none. "With no screen" is the same shot from the same mark, with only the teammate left out.
- Only tested: that a link gives back the same shot and mark, and that "Watch" plays the saved one.

**The replay shows a moment as seen only if she saw the ball then.** A moment is yellow if she sees the ball, violet if a player hides it, and gray once it's past her. Only the violet counts toward "Hidden for".

"Behind the net" draws a goal's ball where it crossed, and after a touch of hers or the frame's it also rings where the ball was going. A block, or a goal off another player, has no dashed line from her guess. After a high ball, her view comes back down to the pitch once she has seen the last of it, or else in the replay's last 0.15 s.

After a save of a shot on target that was hidden for under 0.1 s, the hint is to move the teammate. If the first dot of that kick's guide was violet already, it's to keep the ball hidden for longer.

- Proved: a moment is classed as seen just when she saw the ball, and otherwise as hidden or past her. The timeline's stretches of "hidden" and "past her" cover just those moments.
- Only tested: that the page paints each class in its own color. That's read back for the timeline, the caption, the plan and her guess, and not for the dots, the ring or the tint in her view.

### Matches

**A match's score is exactly its kicks in the log, and it ends at the first three points.** Each spot has its own match, and shows its matches won and lost once it has any. A match kick counts in the tally and the log, which names its match.

An unfinished match waits through practice, other spots, replays and reloads, and a second tab has the same one. It can't be restarted, leaving in mid-flight doesn't take a kick back, and watching a kick never touches it. It can't be played until the saved kicks have been read, or while the browser refuses to read them, since that would restart it. Practice goes on. A finished match stays on show, in every tab and through reloads, and no match kick can be taken there until "New match".

If two tabs kick before either has heard of the other, both kicks count, each from the mark that its tab showed. If the first ended the match, the second is in the tally and the log, marked "too late", and is in no match's score. A kick is saved with its match's number, so one that can't be read changes no match but its own. Kicks that were saved before there were matches are practice.

- Proved: a match has the log's kicks for its spot and number, once each and in order, up to the one that gives a side three points. A goal is your point, any other outcome is hers, and the side with three wins.
- Proved: a spot's current match is its latest for as long as that's unfinished. Otherwise it's either that one or one that has had no kicks.
- Only tested: that the page saves each kick under the current match's number and takes none once it's over, "New match", and the counts of matches won and lost.

**Her mark depends only on the spot and the guesses that she dived on earlier in that match.** The outcome makes no difference, and the defenders don't move. Once she has left her usual mark, it's drawn faintly on the pitch and the plan.

- Proved: she starts on the spot's usual mark, and only the guesses saved with that match's kicks move her. Each is that of the dive that its replay shows, if any. A replay ends when the kick is decided, so a dive a moment later doesn't count.
- Proved of each move: with no dive she stays. Otherwise she moves 1 m along the line toward her guess, or to it if it's nearer, but never over 2.5 m from the middle.
- Only tested: that she makes one move after each kick, in turn, that a guess is rounded to a centimeter, and that the page plays the coming kick from that mark, draws her there, and keeps it and the score secret until the ball arrives.

**The line under the score never denies a dive that the player can see.** Once the ball has arrived, it says where she'll stand and why, and goes on saying so through the next kick's flight and any replay. The figure "She dived" is about the replay beside it, so it says "no" if she went after that ends.

- Only tested, on generated kicks: the line says what she dived for if the replay has a dive, and otherwise only that she hadn't dived when the kick was decided.

### The record

**A saved kick goes only when the player says yes to erasing it.** The record is kept in the browser, with each kick saved by itself, so that a second tab or a crash can't undo one. Kicks that earlier versions saved as one list come first. "Start over" erases them all, with their stars and matches.

A kick that can't be read is left out, and so is all of an old list that can't. The log then says so, as it does when the browser refuses to read the kicks. They stay where they are until "Start over", which erases them too, unless the browser still refuses. Either way, a refusal is reported until the kicks are next read, as on a reload.

- Checked by the compiler: only scores.stet can write or remove the kicks that this version saves. The rest of the page can only ask it to add a kick or to erase them all.
- Proved of the page: erasing is asked for only by "Start over", after a yes in its dialog, and no other button can remove the old list.
- Only tested: that "New match" and "Mute" don't write over that list. The proof misses one way to do that, `Storage.set_if_unchanged`, which the compiler refuses everywhere but in those two and "Start over".
- Only tested: that adding a kick leaves the others as they were and scores.stet changes nothing unasked (with up to 60 kicks), and that kicks which can't be read are reported, kept, and erased with the rest.

### Sound

**While the page shows as muted, it makes no sound.** "Mute", in this tab or another, also stops any sound that's playing, within a tenth of a second.

- Checked by the compiler: only sound.stet can make a sound.
- Only tested, by listening to what goes to the speakers: that each sound is stopped, that a muted kick is silent, and that the next is heard once the sound is back on.

### Layout

These smaller rules are all only tested.

- The help opens at its title, which has the focus. Tab goes on to "Got it".
- The row of spots slides sideways to show the chosen one's tab, whenever a spot is chosen, a kick is shown, a match ends or the window changes. That never scrolls the page. "Watch" in the log does scroll up to the pitch, and goes far enough to show the tabs too if both fit.
- The plan's hint is whole, and no label there covers her. On a small plan the hint is on two lines below the teammate, and on the smallest it's just "drag him".
- The caption "Behind the net" and the key to her guesses are above that picture, or beside it on a phone held sideways, and never on it. The figure for her guess is above what it measures, or else wherever it leaves that and the ball in view.

## The code

    stet test           # runs the tests, some of them in Chromium
    stet test --scripts # also runs test/, which needs Python 3
    stet prove          # proves the claims
    stet release        # writes the site to site/dist

The game itself is in site/src/rules, which has no vars or views, so that its claims can be proved. Start at kick.stet, which plays a shot out, and then read report.stet, which tells a kick's story from its film. Each rule's claims stand beside its code:

| Subject | Files in site/src/rules |
|-|-|
| The keeper | film.stet, guess.stet, keeper.stet and outfield.stet |
| Outcomes | referee.stet, kick.stet and scorebook.stet |
| The teammate | spots.stet, fair_shot.stet and sight_line.stet |
| Stars | feats.stet |
| Replays and links | report.stet, sight.stet and link.stet |
| Matches | match_play.stet and mark.stet |

The rest of site/src is the page:

- app.stet puts it together. Its top explains the guard on saved kicks, which you should read before you change anything that saves.
- setup.stet, playback.stet, scores.stet, matches.stet and sound.stet have the state, and commentary.stet and wording.stet have the words.
- views/ has the markup, and draw/ paints the canvases. Players are drawn from the same capsules that hide the ball and stop it.

A rule's tests are beside its file. The page's tests are in site/src, filed by subject, with their shared steps in helpers.tests and old saved data in saved_text.tests. The scripts in test/ do what a page test can't: they listen to the speakers, read the words on a canvas, and have the browser refuse to read.

The page uses Stet's look, icons, tabs, dialog, toasts, tooltips, shortcuts and data_table. It leaves out extra/gestures, which gives motions for panning and zooming, where these controls need the exact point that's pressed.
