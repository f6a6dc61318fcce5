test lined_up {
  :arc, 50, Place { x: 250, z: 850 }      => Place { x: -89, z: 850 }
  :right, -100, Place { x: -250, z: 850 } => Place { x: 203, z: 850 }
  :channel, 40, Place { x: 250, z: 850 }  => Place { x: -550, z: 850 }
  :arc, 50, Place { x: -40, z: 700 }      => Place { x: -64, z: 700 }
  :arc, 150, Place { x: -40, z: 700 }     => Place { x: 4, z: 700 }
}

// The wall ends at (87, 868), which is 66 cm from the line at his own distance.
test "at Too close, he goes up the line from his opening place until he's clear of the wall" {
  expect lined_up(:close, -130, Spot.close.waiting_place()) == Place { x: 3, z: 743 }
}

// Every allowed place on the line, from the goal outward.
fn allowed_on_line(spot: Spot, mark: Mark) -> List<Place> {
  (keeper, ball) = (Vector { x: F64(mark) / 100.0, z: 0.25 }, spot.ball())
  List
    .filled_by(spot.z, z => keeper.toward(ball, (F64(z) / 100.0 - 0.25) / (ball.z - 0.25)))
    .map(point => Place.under(point))
    .filter(place => spot.allows(place))
}

test "he goes where a slow search puts him, and stays there" (
  spot: Spot,
  mark: Mark,
  wanted: Place,
) {
  choices = allowed_on_line(spot, mark)
  beside_wall = spot.wall().map(defender => Place { x: -1500, z: defender.z })
  for place in [wanted, spot.waiting_place()] + beside_wall {
    start = spot.nearest_allowed(place) else panic("there was no place for him")
    end = lined_up(spot, mark, start)
    expect end == choices.min_by(choice => (choice.z - start.z).abs())
    expect lined_up(spot, mark, end) == end
  }
}

test "at every spot and from every mark, there's room for him on the line" {
  for spot in Spot.all {
    for mark in -250..=250 {
      start = Place { x: -1500, z: spot.wall()[0].z }
      expect (lined_up(spot, Mark(mark), start).z - start.z).abs() <= 200
    }
  }
}
