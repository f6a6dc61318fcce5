// The shot that the player is setting up.
import ./matches
import ./rules/fair_shot { FairShot }
import ./rules/kick { Shot }
import ./rules/preview { preview_of }
import ./rules/spots { Place, Spot }
import ./rules/strike { Aim, Contact, Power, least_power, most_power }

var fair_shot = FairShot(:arc)

// This spot's match, which goes on waiting during practice.
pub live current_match = matches.current_at(@fair_shot.spot)
pub live is_in_match = matches.mode == :match_play
pub live is_match_over = @is_in_match and @current_match.is_over()

pub live shot = Shot {
  ..@fair_shot.shot(),
  match_mark: if @is_in_match { @current_match.mark() } else { none },
}

pub live preview = preview_of(@shot)

// How each of the other spots was left, so that coming back to one carries on from there.
var left_shots = Map<Spot, FairShot>()

pub fn go_to(spot: Spot) {
  @left_shots[@fair_shot.spot] = @fair_shot
  @fair_shot = @left_shots.get(spot) else FairShot(spot)
}

pub fn adopt(other: Shot) {
  go_to(other.spot)
  @fair_shot.strike = other.strike
  place_screen(other.screen)
}

pub fn place_screen(wanted: Place) { @fair_shot.place_screen(wanted) }

pub fn line_up_screen() {
  claim never uses Storage.set

  @fair_shot.line_up(@shot.mark())
}

pub fn nudge_screen(right: Int, up: Int) { @fair_shot.step_screen(right * 5, up * -20) }

pub fn aim_at(x: Int, y: Int) { @fair_shot.strike.aim = Aim.nearest(x, y) }

pub fn nudge_aim(right: Int, up: Int) {
  aim_at(@fair_shot.strike.aim.x + right * 10, @fair_shot.strike.aim.y + up * 10)
}

pub fn strike_at(right: F64, above: F64) {
  @fair_shot.strike.contact = Contact.nearest(right, above)
}

pub fn nudge_contact(right: Int, up: Int) {
  contact = @fair_shot.strike.contact
  strike_at(F64(contact.right + right * 5), F64(contact.above + up * 5))
}

pub fn set_power(power: Int) {
  @fair_shot.strike.power = Power(power.clamp(least_power, most_power))
}
