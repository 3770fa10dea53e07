// How far a player has got with a house.
import ./building { Building, is_transfer, is_within_reach }
import ./move { Move }
import ./rope { Pull }

// `route` has every transfer that has been made, and `pulls` is what the last of them caused.
pub data Turn { building: Building, route: List<Move> = [], pulls: List<Pull> = [] }

// This turn is one transfer on from the other.
pub spec fn Turn.follows(self, earlier: Turn) -> Bool {
  @route.last() is some(move) and @follows_by(earlier, move)
}

// It's that very transfer on from the other: in its route, its building and its pulls.
pub spec fn Turn.follows_by(self, earlier: Turn, move: Move) -> Bool {
  @route == earlier.route + [move]
    and earlier.building.after(move) is some(next)
    and @building == next.building
    and @pulls == next.pulls
}

// The turn that follows a transfer, or none if the rules refuse it.
pub fn Turn.after(self, move: Move) -> Turn? {
  claim (result is not none) == is_within_reach(@building, move)
  claim if result is some(next) {
    next.follows_by(self, move) and is_transfer(@building, move, next.building, next.pulls)
  }

  next = try @building.after(move)
  Turn { building: next.building, route: @route + [move], pulls: next.pulls }
}

// The route that's saved for this turn. A win leaves no game to come back to. `Progress.record` is
// proved against this, so its code mustn't call it.
pub fn Turn.unfinished_route(self) -> List<Move> {
  if @building.is_solved() { [] } else { @route }
}

// Every turn of a saved game, from the start. What's saved could have been changed by hand, so this
// stops at a transfer that the rules refuse, and short of a win.
pub fn replay(start: Building, route: [Move]) -> List<Turn> {
  claim 1 <= result.size <= route.size + 1 and result[0] == Turn { building: start }
  claim every done, turn in result {
    turn.route == route[..done] and start.played(turn.route) == turn.building
  }

  claim every done in 1..result.size {
    result[done].follows(result[done - 1]) and not result[done].building.is_solved()
  }

  claim if start.is_solved() { result.size == 1 }

  // It stops early for no other reason.
  claim if result.size <= route.size and start.played(route[..result.size]) is some(next) {
    next.is_solved() or start.is_solved()
  }

  var turns: List<Turn> = [Turn { building: start }]
  if start.is_solved() { return turns }
  for move in route {
    next = turns[turns.size - 1].after(move) else break
    if next.building.is_solved() { break }
    turns.push(next)
  }

  turns
}
