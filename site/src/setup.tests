import test_tabs { css }
import ./draw/brush { player_color }
import ./draw/camera { Pixel }
import ./helpers {
  choose_spot, in_her_way, on_pitch, on_plan, open_game, press_at, shows, size_of, text_of,
}
import ./rules/vector { Vector }

with test_tabs

test "a press on the pitch aims there, and the crosshair follows" {
  tab = open_game()
  corner = on_pitch(tab, :arc, Vector { x: -3.0, y: 2.0 })
  expect not shows(tab, "#pitch", corner, player_color)
  press_at(tab, "#pitch", corner)
  expect text_of(tab, "#aim") == "3.0 m left, 2.0 m up"
  expect shows(tab, "#pitch", corner, player_color)

  // With the button up, the pointer moves freely.
  tab.point_at(css("#pitch"), 30.0, 30.0)
  expect text_of(tab, "#aim") == "3.0 m left, 2.0 m up"
}

test "a second finger doesn't steal the aim, and a canceled touch lets go of it" {
  tab = open_game()
  (first, second) =
    (on_pitch(tab, :arc, Vector { x: 1.0, y: 1.0 }), on_pitch(tab, :arc, Vector { y: 3.0 }))
  tab.finger_down(css("#pitch"), first.x, first.y)
  tab.finger_down(css("#pitch"), second.x, second.y, finger: 2)
  expect text_of(tab, "#aim") == "1.0 m right, 1.0 m up"
  tab.cancel_touch()
  press_at(tab, "#pitch", second)
  expect text_of(tab, "#aim") == "center, 3.0 m up"
}

test "the arrow keys move the aim, as far as the ground" {
  tab = open_game()
  for key in ["left", "shift+left", "up"] { tab.press_in(css("#pitch"), key) }
  expect text_of(tab, "#aim") == "1.9 m right, 1.8 m up"
  for _ in 0..5 { tab.press("shift+down") }
  expect text_of(tab, "#aim") == "1.9 m right, 0.0 m up"
}

test "the boot's place on the ball sets the spin" {
  tab = open_game()
  press_at(tab, "#boot", Pixel { x: 115.0, y: 0.0 })
  expect text_of(tab, "#spin") == "curls left 100%"
  press_at(tab, "#boot", Pixel { x: 3.0, y: -2.0 })
  expect text_of(tab, "#spin") == "no spin"
  for key in ["shift+left", "up"] { tab.press_in(css("#boot"), key) }
  expect text_of(tab, "#spin") == "curls right 25%, dips 5%"
}

test "each spot keeps its own setup" {
  tab = open_game()
  tab.type(css("#power"), "112")
  choose_spot(tab, :right)
  expect text_of(tab, "#speed") == "95 km/h" and text_of(tab, "#aim") == "2.5 m left, 1.7 m up"
  choose_spot(tab, :arc)
  expect text_of(tab, "#speed") == "112 km/h"
}

test "a teammate who's placed in her sight line hides the strike" {
  tab = open_game()
  expect text_of(tab, "#cover") == "in plain sight"
  press_at(tab, "#plan", on_plan(tab, :arc, in_her_way))
  expect text_of(tab, "#cover").starts_with("hidden for 0.")
  expect shows(
    tab,
    "#pitch",
    on_pitch(tab, :arc, in_her_way.at_height(1.3) - Vector { x: 0.1 }),
    player_color,
  )

  // In her own view, he's now in the middle.
  size = size_of(tab, "#peek")
  expect shows(
    tab,
    "#peek",
    Pixel { x: size.width / 2.0 + 5.0, y: size.height * 0.47 },
    player_color,
  )
}

test "he can be dragged on the pitch too, which leaves the aim alone" {
  tab = open_game()
  from = on_pitch(tab, :arc, Vector { x: 2.5, y: 0.5, z: 8.5 })
  to = on_pitch(tab, :arc, Vector { x: -0.89, y: 0.5, z: 8.5 })
  tab.point_at(css("#pitch"), from.x, from.y)
  tab.pointer_down()
  tab.point_at(css("#pitch"), to.x, to.y)
  tab.pointer_up()
  expect text_of(tab, "#cover").starts_with("hidden")
  expect text_of(tab, "#aim") == "2.5 m right, 1.7 m up"
}

test "put beyond the offside line, he stays on it, and the arrow keys move him along" {
  tab = open_game()
  press_at(tab, "#plan", on_plan(tab, :arc, Vector { x: -6.0, z: 2.0 }))
  expect shows(tab, "#plan", on_plan(tab, :arc, Vector { x: -6.0, z: 7.3 }), player_color)
  for _ in 0..8 { tab.press_in(css("#plan"), "shift+left") }
  tab.press("shift+down")
  expect shows(tab, "#plan", on_plan(tab, :arc, Vector { x: -8.0, z: 8.0 }), player_color)
  expect text_of(tab, "#aim") == "2.5 m right, 1.7 m up"
}
