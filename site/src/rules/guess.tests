import ./strike { Aim, Contact, Strike }

const aim = Aim { x: 300, y: 150 }

// Every moment of a flight, up to the goal line.
fn flight(contact: Contact) -> List<Glimpse> {
  var ball = Strike { aim, power: 95, contact }.launch(Vector { y: 0.11, z: 24.0 })
  var glimpses = List<Glimpse>()
  while ball.position.z > 0.0 {
    glimpses.push(Glimpse { tick: glimpses.size, ball: ball.position })
    ball.fly()
  }

  glimpses
}

fn error_of(seen: [Glimpse], whole: [Glimpse]) -> F64 {
  guess = estimate(seen) else panic("she had no guess")
  (guess.point - whole[whole.size - 1].ball).length()
}

test "she has no guess until she has watched for an eighth of a second" {
  whole = flight(Contact {})
  expect estimate(whole[..28]) is none
  expect estimate(whole[..29]) is not none
}

test "one early look is enough for a shot with no spin" {
  whole = flight(Contact {})
  expect error_of(whole[..30], whole) < 0.12
  guess = estimate(whole[..30]) else panic("she had no guess")
  expect guess.arrival_seconds.is_near(seconds(whole.count(it => it.ball.z > 0.3)), 0.01)
}

test "her first guess at a curler is where it was aimed, and it closes in as she watches" {
  whole = flight(Contact { right: 100 })
  first = estimate(whole[..29]) else panic("she had no guess")
  expect (first.point.x - 3.0).abs() < 1.0
  expect error_of(whole[..29], whole) > 2.0
  for count in 30..200 by 10 {
    expect error_of(whole[..count + 10], whole) < error_of(whole[..count], whole)
  }

  expect error_of(whole[..240], whole) < 0.12
}

test "at the same moment, she's further out if she missed the start" {
  whole = flight(Contact { right: 100 })
  expect error_of(whole[110..150], whole) > 3.0 * error_of(whole[..150], whole)
}

test "she can join up glimpses from either side of a gap" {
  whole = flight(Contact {})
  expect error_of(whole[..20] + whole[100..110], whole) < 0.2
}

test "she has no guess at a ball that's going away or lying still" {
  speed = each(0.0, 0.1)
  glimpses =
    List.filled_by(40, i => Glimpse { tick: i, ball: Vector { y: 0.11, z: 9.0 + speed * F64(i) } })

  expect estimate(glimpses) is none
}
