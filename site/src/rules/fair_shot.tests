import ./keeper_body { eye_of }
import ./outfield { Outfield, is_in_sight }

test "every spot opens with its own opening shot" {
  spot = each(Spot.all)
  expect FairShot(spot).shot() == opening_shot(spot)
}

test "moving the teammate changes nothing else, and he stays put at a boundary" {
  var fair = FairShot(:center)
  fair.place_screen(Place { x: 100, z: 0 })
  fair.step_screen(0, -20)
  fair.step_screen(5, 0)
  expect fair.shot() == Shot { ..opening_shot(:center), screen: Place { x: 105, z: 700 } }
}

test "lining him up from his opening place hides the ball as it lies, and changes nothing else" {
  (spot, mark) = (each(Spot.all), each(-250, -100, 0, 100, 250))
  var fair = FairShot(spot)
  fair.line_up(Mark(mark))
  expect fair.shot() == Shot { ..opening_shot(spot), screen: fair.screen }
  teammate = Outfield(spot, fair.screen).at(0).filter(body => body.role == :teammate)
  frame = Shot { ..fair.shot(), match_mark: Mark(mark) }.play_first(1).film.frames[0]
  expect not is_in_sight(eye_of(frame.keeper, 0), frame.ball, teammate)
}
