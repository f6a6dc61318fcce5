// A shot that's being set up, whose teammate can only be where the game allows.
import ./coach { opening_shot }
import ./kick { Shot }
import ./sight_line { is_on_line, lined_up }
import ./spots { Mark, Place, Spot }
import ./strike { Strike }

pub type FairShot { pub readonly spot: Spot, pub readonly screen: Place, pub strike: Strike }
  claim @spot.allows(@screen)

pub fn FairShot.new(spot: Spot) -> FairShot {
  opening = opening_shot(spot)
  if not spot.allows(opening.screen) { panic("the teammate waits where he isn't allowed") }
  FairShot { spot, screen: opening.screen, strike: opening.strike }
}

pub fn FairShot.shot(self) -> Shot {
  claim result.spot.allows(result.screen)

  Shot { spot: @spot, screen: @screen, strike: @strike }
}

pub fn FairShot.place_screen(edit self, wanted: Place) {
  // A place that's allowed is never refused.
  claim if @spot.allows(wanted) { @screen == wanted }

  if @spot.nearest_allowed(wanted) is some(place) { @screen = place }
}

pub fn FairShot.step_screen(edit self, across: Int, along: Int) {
  if @spot.step_from(@screen, across, along) is some(place) { @screen = place }
}

// Puts the teammate on the line from her mark to the ball.
pub fn FairShot.line_up(edit self, mark: Mark) {
  claim is_on_line(@spot, mark, @screen)

  // Nothing else changes.
  claim @spot == old @spot and identical(@strike, old @strike)

  // Once he's on the line he stays put, so twice is the same as once.
  claim if is_on_line(@spot, mark, old @screen) { identical(self, old self) }

  @screen = lined_up(@spot, mark, @screen)
}
