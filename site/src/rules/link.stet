// A shot as a short code for a link. The same shot always gives the same kick, so that's all it
// takes. That of a match kick ends with her mark.
import ./kick { Shot }
import ./spots { Coordinate, Mark, Place, Spot }
import ./strike { Aim, Contact, Power, Strike }

pub fn code_for(shot: Shot) -> Text {
  Strike { aim, power, contact } = shot.strike
  var numbers: List<Int> = [
    shot.screen.x,
    shot.screen.z,
    aim.x,
    aim.y,
    power,
    contact.right,
    contact.above,
  ]
  if shot.match_mark is some(mark) { numbers.push(mark) }
  "{shot.spot.name}_{numbers.map(n => "{n}").join("_")}"
}

// It's none unless the code is for a shot that a player could have set up.
pub fn shot_from(code: Str) -> Shot? {
  claim if result is some(shot) { shot.spot.allows(shot.screen) }

  (name, some(rest)) = code.cut('_') else return none
  var numbers = List<Int>()
  for part in rest.split('_') { numbers.push(Int(try i16.of(try part.to_int()))) }
  var match_mark: Mark? = none
  if numbers.size == 8 { match_mark = try Mark.of(try numbers.pop()) }
  [x, z, aim_x, aim_y, power, right, above] = numbers else return none

  spot = try Spot.from_name(name)
  screen = Place { x: try Coordinate.of(x), z: try Coordinate.of(z) }
  aim = Aim.nearest(aim_x, aim_y)
  if not spot.allows(screen) or (aim.x, aim.y) != (aim_x, aim_y) { return none }
  if right * right + above * above > 10_000 { return none }
  contact = Contact { right, above }
  Shot { spot, screen, strike: Strike { aim, power: try Power.of(power), contact }, match_mark }
}
