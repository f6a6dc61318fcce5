# Reviews

## 2027-01-09, after "Line him up" (c348cde)

Two small bugs. Nothing was found that loses a kick, or gives a wrong outcome, score or star.

### Bugs

1. **"How to play" opens at its end.** Press `?`, or the help button, on a newly opened page.
   - Right: it opens at its title and the three steps, which are what a newcomer came for.
   - Seen: it opens scrolled down to "Got it". At 844 by 390 only the keys show (782 px down, of 1,132). At 390 by 844 the title and all three steps are out of view, including the lines on "Line him up" (739 px down). At 1280 by 800 it's 230 px down. All seven sizes that were tried do it.
2. **A save is said to have been "going to miss anyway" when the ball was going in off the post.** Open `?kick=right_-250_850_-367_69_111_0_0`, and press "Use this setup" and "Kick". Then press "Try again", "Line him up" and "Kick".
   - Right: the first kick isn't called a sure miss, since the same strike scores when she doesn't reach it.
   - Seen: the first is a Save, with "It was going to miss anyway, but she wasn't taking the chance." The second is a Goal, "In off the frame", with two stars. So the player is told that a scoring strike is off target. It's rare: of 766 random saves with that sentence, 3 go in once her touch is taken away.

### For the owner to decide

- **"Erase" can fail without saying so.** If the browser refuses to read the kicks, "Start over" and "Erase" leave the tally at zero and the same line about unreadable kicks. The kicks are all back once it reads again. README.md allows this.
- **A damaged kick reopens a finished match.** With one kick of a 0–3 match cut short on disk, the match is at 0–2 and takes kicks again. The log does say that a kick couldn't be read.
- **A full disk lets a reload take a match kick back,** from 0–1 to 0–0. The page warns that it couldn't save, and asks before it's left.
- **"Line him up" doesn't always keep his distance from the goal line,** as the ticket asks. To clear the wall it moves him up or down the line, by as much as about 1.5 m. README.md and the help say so.
- **A lucky bounce can win stars.** The goal in bug 2 is aimed at the post, and wins "Score" and "Unsight her". The detailed rules allow that, but a heading in README.md said otherwise.
- **On a phone, the chosen spot's tab can be out of view.** At 390 by 844, `?kick=far_-106_708_10_400_118_-70_60` plays at Thirty meters, while the only whole tab on show is "Edge of the D".

### What was tried

- **The rules,** in a scratch program: 60,000 random shots over every spot, a third of them from a match mark. None panicked or reached the time limit, each link read back, and the ball ended in the net just when it was a goal. Another 25,000 were for bug 2.
- **The built page in Chromium,** at seven sizes from 320 by 568 to 1280 by 800: double clicks and double taps on "Next kick" and "New match", a held Enter, keys behind the erase dialog, Caps Lock and Ctrl, a kick in mid-drag, sorting the log, and damaged and extreme links.
- **The record:** a reload in mid-flight, Back from a link, a frozen second tab, a kick cut short, refused reads and a full disk. With 10,000 kicks, loading, kicking, and erasing in two tabs each took under a second.
- **The guard on saved kicks:** edits that make "Mute" remove the old list through `window.local_storage`, or delete the database, were both refused.
