# Reviews

## 2027-01-09, a second look (48b7b4c)

Four more small bugs, all seen in Chromium. Again, nothing was found that loses a kick, or gives a wrong outcome, score or star. The code hasn't changed since the review below, so its two bugs are still open.

### Bugs

1. **A match says "She didn't dive" while she's diving on the screen.** Open `?kick=far_-96_850_-376_1_109_0_0`, and press "Use this setup", "Match" and "Kick".
   - Right: the line under the score agrees with the pitch below it. README.md allows her to keep her mark, since the replay ends at the block, but the reason that's given should be true.
   - Seen: the ball hits the wall, and 0.2 s later she dives full length to the left. Above her it says "She didn't dive, so she'll stay at 0.10 m right." The help says that she moves toward the guess that she dived on, so the player has seen that rule broken. In 237 of 4,427 random blocks, she dives after the block while the live picture is still on.
2. **"Mute" doesn't stop a sound that's playing.** Press "Watch the coach", and then "Mute" as the crowd cheers.
   - Right: the page goes quiet at once, since that cheer is what the player wants stopped.
   - Seen: the button shows as muted, and the cheer plays to its end, over two seconds later. The peak level sent to the speakers was 0.32 just before the press, 0.34 just after it, and 0.19 more than a second on.
3. **On an upright tablet, the caption "Behind the net" covers the key to her guesses.** At 768 by 1024, open `?kick=arc_-89_850_363_185_77_0_0` and wait for the replay.
   - Right: all four entries can be read, as they can on a phone.
   - Seen: the first two read "guesses" and "one she dived on", and their dot and cross are hidden. They're under the caption at 744 by 1133 too, and the first is at 820 by 1180. That's for a goal off the frame or the keeper, which has a fourth entry. At 768 by 1024, a clean goal loses only part of the first dot.
4. **The hint after a save can ask for what the player has already done.** Open `?kick=channel_-559_850_321_62_116_0_0`, read the hint, and press "Use this setup".
   - Right: a hint that the player can act on, such as to hide the ball for longer.
   - Seen: "Move your teammate until the guide's first dots turn violet", when the first four are violet already. The first dot was violet in 94 of 2,289 random saves with that hint.

### For the owner to decide

- **Too close gives two stars for two keys.** With the opening shot untouched, `l` and `k` score, and win "Score" and "Unsight her". At the other five spots that's a save. It doesn't win a match, which goes 1–3.
- **"No keeper can read" a deflection is said even when she read it.** At `?kick=right_203_850_169_175_87_-4_35`, "Behind the net" draws the guess that she dived on right under the ball. She just couldn't reach it.
- **The arrow keys can walk the teammate out of every picture,** where a drag keeps him in view. Focus the plan and hold Shift and Right. "Line him up" brings him back.
- **The arrow keys can lose "no spin".** On the ball, press Shift and Right four times, Up, Down, and Shift and Left four times. That ends at "curls right 1%, lifts 1%", and the keys move in fives.
- **A shared kick is drawn on the pitch as "last kick",** even for a player who has taken none.

### What was tried

- **The words against the film,** in a scratch program: 35,461 random shots with the teammate on or near her sight line. The headlines and hints were checked against the dive, her guess, the touches and the guide.
- **Real upgrades:** kicks were saved by builds from before 612cee6 (one list) and before 2def75d (no matches), and then read, replayed and erased by this one. With all three versions open and kicking, none was lost.
- **Random play:** about 3,000 keys, clicks and drags in two tabs, by mouse and by touch. Nothing threw, and both tabs and a fresh one ended with the same tally, log count and matches won and lost.
- **By hand:** ten matches in a row, erasing from the log's second page in mid-replay and playing a match afterward, keys behind the help and on the sliders, double clicks on "Use this setup" and "Your turn", two fingers at once, and turning the phone in mid-drag and mid-flight.
- **The layout** of the setup, the replay and a match, at eleven sizes from 568 by 320 to 2560 by 1300, including tablets and short laptop windows.

## 2027-01-09, after "Line him up" (c348cde)

Two small bugs. Nothing was found that loses a kick, or gives a wrong outcome, score or star.

### Bugs

1. **"How to play" opens at its end.** Press `?`, or the help button, on a newly opened page.
   - Right: it opens at its title and the three steps, which are what a newcomer came for.
   - Seen: it opens scrolled down to "Got it". At 844 by 390 only the keys show (782 px down, of 1,132). At 390 by 844 the title and all three steps are out of view, including the lines on "Line him up" (739 px down). At 1280 by 800 it's 230 px down. All seven sizes that were tried do it.
2. **A save is said to have been "going to miss anyway" when the ball was going in off the post.** Open `?kick=right_-250_850_-367_69_111_0_0`, and press "Use this setup" and "Kick". Then press "Try again", "Line him up" and "Kick".
   - Right: the first kick isn't called a sure miss, since the same strike scores when she doesn't reach it.
   - Seen: the first is a Save, with "It was going to miss anyway, but she wasn't taking the chance." The second is a Goal, "In off the frame", with two stars. So the player is told that a scoring strike is off target. It's rare: of 766 random saves with that sentence, 3 go in once her touch is taken away.

### For the owner to decide

- **"Erase" can fail without saying so.** If the browser refuses to read the kicks, "Start over" and "Erase" leave the tally at zero and the same line about unreadable kicks. The kicks are all back once it reads again. README.md allows this.
- **A damaged kick reopens a finished match.** With one kick of a 0–3 match cut short on disk, the match is at 0–2 and takes kicks again. The log does say that a kick couldn't be read.
- **A full disk lets a reload take a match kick back,** from 0–1 to 0–0. The page warns that it couldn't save, and asks before it's left.
- **"Line him up" doesn't always keep his distance from the goal line,** as the ticket asks. To clear the wall it moves him up or down the line, by as much as about 1.5 m. README.md and the help say so.
- **A lucky bounce can win stars.** The goal in bug 2 is aimed at the post, and wins "Score" and "Unsight her". The detailed rules allow that, but a heading in README.md said otherwise.
- **On a phone, the chosen spot's tab can be out of view.** At 390 by 844, `?kick=far_-106_708_10_400_118_-70_60` plays at Thirty meters, while the only whole tab on show is "Edge of the D".

### What was tried

- **The rules,** in a scratch program: 60,000 random shots over every spot, a third of them from a match mark. None panicked or reached the time limit, each link read back, and the ball ended in the net just when it was a goal. Another 25,000 were for bug 2.
- **The built page in Chromium,** at seven sizes from 320 by 568 to 1280 by 800: double clicks and double taps on "Next kick" and "New match", a held Enter, keys behind the erase dialog, Caps Lock and Ctrl, a kick in mid-drag, sorting the log, and damaged and extreme links.
- **The record:** a reload in mid-flight, Back from a link, a frozen second tab, a kick cut short, refused reads and a full disk. With 10,000 kicks, loading, kicking, and erasing in two tabs each took under a second.
- **The guard on saved kicks:** edits that make "Mute" remove the old list through `window.local_storage`, or delete the database, were both refused.
