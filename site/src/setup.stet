// The shot that the player is setting up.
import ./rules/coach { opening_shot }
import ./rules/kick { Shot }
import ./rules/preview { preview_of }
import ./rules/spots { Place, Spot }
import ./rules/strike { Aim, Contact, Power, least_power, most_power }

pub var shot = opening_shot(:arc)
pub live preview = preview_of(@shot)

tested claim @shot.spot.allows(@shot.screen)

// How each of the other spots was left, so that coming back to one carries on from there.
var left_shots = Map<Spot, Shot>()

pub fn go_to(spot: Spot) {
  @left_shots[@shot.spot] = @shot
  @shot = @left_shots.get(spot) else opening_shot(spot)
}

pub fn adopt(other: Shot) {
  go_to(other.spot)
  @shot.strike = other.strike
  place_screen(other.screen)
}

pub fn place_screen(wanted: Place) {
  if @shot.spot.nearest_allowed(wanted) is some(place) { @shot.screen = place }
}

pub fn nudge_screen(right: Int, up: Int) {
  if @shot.spot.step_from(@shot.screen, right * 5, up * -20) is some(place) { @shot.screen = place }
}

pub fn aim_at(x: Int, y: Int) { @shot.strike.aim = Aim.nearest(x, y) }

pub fn nudge_aim(right: Int, up: Int) {
  aim_at(@shot.strike.aim.x + right * 10, @shot.strike.aim.y + up * 10)
}

pub fn strike_at(right: F64, above: F64) { @shot.strike.contact = Contact.nearest(right, above) }

pub fn nudge_contact(right: Int, up: Int) {
  contact = @shot.strike.contact
  strike_at(F64(contact.right + right * 5), F64(contact.above + up * 5))
}

pub fn set_power(power: Int) {
  @shot.strike.power = Power(power.clamp(least_power, most_power))
}
