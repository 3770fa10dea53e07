// The game that's being played, and the things that a player can do to it.
import ./building { Building }
import ./first_houses { houses }

pub var house = houses[0]
pub var building: Building = houses[0].start

pub fn transfer(at: Int) {
  _ = @building.transfer(at) catch _ {}
}
