import test_tabs { css, wait }
import ./draw/brush { dive_color, hidden_color, keeper_color }
import ./draw/camera { Pixel }
import ./helpers {
  choose_spot, in_her_way, kick_and_watch, kick_at, on_goal, on_plan, open_game, press_at,
  set_up_curler, shows, size_of, text_of, wait_out_replay,
}
import ./rules/report { report_of }
import ./rules/spots { Spot }
import ./rules/strike { Strike }
import ./rules/vector { Vector }

with test_tabs

test "the verdict comes when the ball arrives, and not before" {
  tab = open_game()
  tab.click("Kick")
  expect tab.is_disabled("Kick")

  // The run-up takes 0.55 s, and the flight about 0.95 s.
  wait(1300ms)
  expect tab.count(css(".banner")) == 0
  wait(600ms)
  expect text_of(tab, ".banner > *") == "Save | She got there"
}

test "the replay begins 1.4 s after the ball has arrived, whoever's kick it is" {
  tab = open_game()
  for button in ["Kick", "Watch kick 1", "Watch the coach"] {
    tab.click(button)

    // The run-up and the flight take about 1.5 s.
    wait(2700ms)
    expect tab.count(css("#eyes")) == 0
    wait(600ms)
    expect tab.is_visible(css("#eyes"))
    tab.press("k")
  }
}

test "a block and a miss each get their own verdict" {
  (x, y, verdict) = each(
    (-2.6, 0.5, "Block | Into a defender"),
    (-6.66, 1.0, "Miss | 3.0 m wide"),
    (1.0, 4.5, "Miss | 2.1 m over"),
  )
  tab = open_game()
  kick_at(tab, x, y)
  wait(2s)
  expect text_of(tab, ".banner > *") == verdict
}

const slider = "Moment of the flight"

test "every kick goes on to a replay, which can be paused, plays to the end and can be run again" {
  tab = open_game()
  kick_and_watch(tab)
  wait(2s)
  tab.click("Pause")
  paused_at = text_of(tab, "#clock")
  expect paused_at.starts_with("0.2")
  wait(1s)
  expect text_of(tab, "#clock") == paused_at
  tab.click("Play")

  // In slow motion, the rest of the flight takes about 3 s.
  wait(4s)
  expect text_of(tab, "#moment") == "Save. She got there."
  tab.click("Play")
  expect text_of(tab, "#clock") == "0.00 s"
}

test "her guess at a straight shot is drawn where it was aimed, on her left" {
  tab = open_game()
  kick_and_watch(tab)
  aimed = on_goal(tab, Vector { x: 2.5, y: 1.7 })
  expect aimed.x < size_of(tab, "#guess").width / 2.0
  tab.type(slider, "20")
  expect text_of(tab, "#moment") == "She sees it, but can't place it yet."
  expect not shows(tab, "#guess", aimed, keeper_color)
  tab.type(slider, "48")
  expect text_of(tab, "#clock") == "0.20 s"
  expect text_of(tab, "#moment") == "She's reading it, and waiting as long as she dares."
  expect shows(tab, "#guess", aimed, keeper_color)
  expect tab.count(css(".track .hidden")) == 0
}

test "while the screen hides the ball, her view shows his back and she has no guess" {
  tab = open_game()
  press_at(tab, "#plan", on_plan(tab, :arc, in_her_way))
  kick_and_watch(tab)
  tab.type(slider, "0")
  expect text_of(tab, "#moment") == "She can't see the ball."
  expect (tab.attribute(css(".track .hidden:first-of-type"), "style") else "").contains("left: 0%")

  // She faces the ball, which lies 1.43 m below her eye and 21 m away, behind his shorts.
  size = size_of(tab, "#eyes")
  ball = Pixel { x: size.width / 2.0, y: size.height * (0.42 + 2.3 * 1.43 / 21.0) }
  expect shows(tab, "#eyes", ball, "#f1f5f9")
  expect shows(tab, "#eyes", ball.moved(size.height * 2.3 * 0.11 / 21.0 + 5.0, 0.0), hidden_color)
}

test "a curler ends with her guess outside the post and the ball inside it" {
  tab = open_game()
  set_up_curler(tab)
  kick_and_watch(tab)
  wait_out_replay(tab)
  expect text_of(tab, "#moment") == "Goal. Clean in."
  expect shows(tab, "#guess", on_goal(tab, Vector { x: 3.92, y: 1.13 }), dive_color)
  expect shows(tab, "#guess", on_goal(tab, Vector { x: 3.21, y: 0.62 }).moved(-4.5, 0.0), "#ffffff")
}

test "leaving in the middle of a kick ends it, and no replay follows" {
  tab = open_game()
  tab.click("Kick")
  wait(800ms)
  choose_spot(tab, :center)

  // Its replay would have begun by now.
  wait(4s)
  expect tab.is_enabled("Kick") and tab.count(css("#eyes")) == 0
}

test "a blocked kick is replayed too, and trying again keeps the setup" {
  tab = open_game()
  kick_at(tab, -2.6, 0.5)
  wait_out_replay(tab)
  expect text_of(tab, "#moment") == "Block. Into a defender."

  // She saw it set off for the corner, and had to go before it reached the wall.
  expect tab.texts(css(".debrief dd"))[1..] == ["at 0.23 s", "–", "Block"]
  tab.click("Try again")
  expect text_of(tab, "#aim") == "2.6 m left, 0.5 m up"
}

test "the replay of a slow roller doesn't drag on" {
  tab = open_game(address: "/?kick=far_-232_842_-292_41_60_-64_76")

  // It rolls for over 4 s, so the live picture lasts 6 s, and the usual slow motion would take 20.
  wait(14s)
  expect text_of(tab, "#moment") == "Save. She got there."
}

test "a ball that sails over the bar keeps flying until the replay begins" {
  shown = report_of("arc_250_850_100_450_95_0_0")
  end = shown.flight_seconds() + aftermath_seconds
  expect shown.frame_at(end).ball != shown.frame_at(end - 0.1).ball
}

test "a kick's film lasts as long as its live picture, unless the ball lies dying on the grass" (
  spot: Spot,
  strike: Strike,
) {
  shown = Report(Shot { spot, screen: spot.waiting_place(), strike })
  [.., before, last] = shown.kick.film.frames else panic("the film is empty")
  is_dying = last.ball.y == 0.11 and (last.ball - before.ball).length() / seconds(1) < 1.0
  expect is_dying or seconds(last.tick) >= shown.flight_seconds() + aftermath_seconds
}

test "a goal that rolls into the side netting is filmed until the replay begins" {
  shown = report_of("channel_-726_961_92_55_117_61_42")
  expect seconds(shown.kick.film.frames.size - 1) >= shown.flight_seconds() + aftermath_seconds
}
