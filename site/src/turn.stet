// How far a player has got with a house.
import ./building { Building }
import ./rope { Pull }

// `route` has every parcel that has been transferred, and `pulls` is what the last of them caused.
pub data Turn { building: Building, route: List<Int> = [], pulls: List<Pull> = [] }

// The turn that follows a transfer, or none if there's no such parcel or it can't be moved.
pub fn Turn.after(self, at: Int) -> Turn? {
  claim if result is some(next) { next.route == @route + [at] }

  if not (0 <= at < @building.parcels.size) { return none }
  var building = copy @building
  pulls = building.transfer(at) catch _ { return none }
  Turn { building, route: @route + [at], pulls }
}
