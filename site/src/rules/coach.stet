// For each spot, a shot that earns all its stars.
import ./kick { Shot }
import ./spots { Place, Spot }
import ./strike { Aim, Contact, Power, Strike }

pub fn coach_shot(spot: Spot) -> Shot {
  (screen, strike) = match spot {
    :arc => (Place { x: -40, z: 700 }, strike_of(530, 200, 108, 78, 61))
    :right => (Place { x: 183, z: 705 }, strike_of(380, 290, 108, 90, 20))
    :center => (Place { x: 95, z: 705 }, strike_of(540, 320, 114, 60, 70))
    :channel => (Place { x: -446, z: 704 }, strike_of(-10, 200, 101, -80, 0))
    :close => (Place { x: -48, z: 701 }, strike_of(-450, 130, 90, -80, -20))
    :far => (Place { x: -106, z: 708 }, strike_of(10, 400, 118, -70, 60))
  }

  Shot { spot, screen, strike }
}

fn strike_of(x: Int, y: Int, power: Power, right: Int, above: Int) -> Strike {
  Strike { aim: Aim { x, y }, power, contact: Contact { right, above } }
}

// What's set up when the player first comes to a spot: a plain shot that's ready to be improved on.
pub fn opening_shot(spot: Spot) -> Shot {
  far_side = if spot.x > 0 { -1 } else { 1 }
  Shot { spot, screen: spot.waiting_place(), strike: strike_of(far_side * 250, 170, 95, 0, 0) }
}
