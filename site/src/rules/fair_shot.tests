test "every spot opens with its own opening shot" {
  spot = each(Spot.all)
  expect FairShot(spot).shot() == opening_shot(spot)
}

test "moving the teammate changes nothing else, and he stays put at a boundary" {
  var fair = FairShot(:center)
  fair.place_screen(Place { x: 100, z: 0 })
  fair.step_screen(0, -20)
  fair.step_screen(5, 0)
  expect fair.shot() == Shot { ..opening_shot(:center), screen: Place { x: 105, z: 700 } }
}
