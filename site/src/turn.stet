// How far a player has got with a house.
import ./building { Building }
import ./rope { Pull }

// `route` has every parcel that has been transferred, and `pulls` is what the last of them caused.
pub data Turn { building: Building, route: List<Int> = [], pulls: List<Pull> = [] }

// The turn that follows a transfer, or none if there's no such parcel or it can't be moved.
pub fn Turn.after(self, at: Int) -> Turn? {
  claim if result is some(next) { next.route == @route + [at] }

  if not (0 <= at < @building.parcels.size) { return none }
  var building = copy @building
  pulls = building.transfer(at) catch _ { return none }
  Turn { building, route: @route + [at], pulls }
}

// Every turn of a saved game, from the start. What's saved could have been changed by hand, so this
// stops at a transfer that the rules refuse, and short of a win.
pub fn replay(start: Building, route: [Int]) -> List<Turn> {
  var turns: List<Turn> = [Turn { building: start }]
  for at in route {
    next = turns[turns.size - 1].after(at) else break
    if next.building.is_solved() { break }
    turns.push(next)
  }

  turns
}
