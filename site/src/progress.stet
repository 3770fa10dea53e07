// What's kept between visits.
import json { Json }
import ./house { Number }
import ./turn { Turn }

// `best` is the fewest transfers that a win has taken, and `route` is a game that was left
// unfinished.
pub data Visit { best: Size? = none, route: List<Int> = [] }
Visit is Json

pub data Progress {
  visits: Map<Int, Visit> = Map(),
  last_house: Number = 1,
  warns_of_dead_ends: Bool = true,
  has_sound: Bool = true,
}

Progress is Json

pub fn Progress.visit(self, number: Int) -> Visit { @visits.get(number) else Visit {} }

pub fn Progress.record(edit self, number: Number, turn: Turn) {
  // A best score is never lost or made worse, at this house or any other.
  claim every other, visit in old @visits {
    if visit.best is some(before) { @visit(other).best is some(now) and now <= before }
  }

  claim every other: Int { other == number or @visit(other) == old @visit(other) }
  claim if not turn.building.is_solved() { @visit(number).best == old @visit(number).best }

  best = @visit(number).best
  @visits[number] = if turn.building.is_solved() {
    Visit { best: min(turn.route.size, best else turn.route.size) }
  } else {
    Visit { best, route: turn.route }
  }
}
