// What the panel beside the replay says about a kick.
import test_tabs { BrowserTab, css }
import ./helpers { kick_and_watch, open_game, set_up_curler, text_of, watch_to_end }
import ./rules/link { coach_code }

with test_tabs

fn verdict(tab: BrowserTab) -> Text { text_of(tab, ".debrief h2 > *") }

// "Hidden for", "She dived", "Her guess then" and "With no screen".
fn figures(tab: BrowserTab) -> Text { text_of(tab, ".debrief dd") }

test "the debrief gives the figures for a screened curler" {
  tab = open_game()
  set_up_curler(tab)
  kick_and_watch(tab)
  expect verdict(tab) == "Goal | Clean in"
  expect text_of(tab, "#story").starts_with("Your screen cost her")

  // It's hidden for 61 ticks of 236, and she dives at tick 89 for (3.92, 1.14) and not (3.21,
  // 0.62).
  expect figures(tab) == "0.25 s of 0.98 s | at 0.37 s | 88 cm out | Save"
  expect text_of(tab, "#recipe")
    == "Aimed 5.3 m right, 2.0 m up · 108 km/h · curls left 78%, dips 61%"
}

test "a goal off the post isn't put down to her guess" {
  tab = watch_to_end("arc_-74_741_364_32_103_0_0")
  expect verdict(tab) == "Goal | In off the frame"
  expect tab.texts(css(".debrief dd"))[2] == "1 cm out"
  expect not text_of(tab, "#story").contains("read the ball")
}

test "a save of a ball that she misjudged says to go closer to a corner" {
  tab = watch_to_end("right_161_734_-657_2_110_-94_-10")
  expect verdict(tab) == "Save | She got there"
  expect text_of(tab, "#story")
    == "She was guessing, but it came within her reach. Go closer to a corner."
  expect figures(tab) == "0.15 s of 1.04 s | at 0.42 s | 83 cm out | Save"
}

test "a miss with spin says how far over it went, and to allow for the bend" {
  tab = watch_to_end("right_130_725_-344_184_81_-67_-23")
  expect verdict(tab) == "Miss | 48 cm over"
  expect text_of(tab, "#story")
    == "The crosshair is where it would go with no spin. Allow for the bend, and for the power."
  expect text_of(tab, "#recipe")
    == "Aimed 3.4 m left, 1.8 m up · 81 km/h · curls right 67%, lifts 23%"
}

test "a ball that stops short has no dive, and no figure for her guess" {
  tab = watch_to_end("far_250_850_800_0_60_-13_98")
  expect verdict(tab) == "Miss | It never got there"
  expect figures(tab) == "0.09 s of 6.36 s | no | – | Miss"
}

test "a match kick from a mark of 0 says that her mark was the middle" {
  tab = watch_to_end("{coach_code}_0")
  expect text_of(tab, ".debrief h2 strong") == "Goal"
  expect figures(tab) == "0.23 s of 0.98 s | at 0.34 s | 92 cm out | Goal"
  expect text_of(tab, "#recipe").ends_with("her mark was the middle")
}

// This is a known limit, which README.md gives.
test "a save of a ball that was going in off the post is said to have been going to miss" {
  tab = watch_to_end("right_-250_850_-367_69_111_0_0")
  expect verdict(tab) == "Save | She got there"
  expect text_of(tab, "#story") == "It was going to miss anyway, but she wasn't taking the chance."
}
