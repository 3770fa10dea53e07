// What's kept between visits.
import json { Json, RawJson }
import ./house { Number }
import ./move { Move }
import ./turn { Turn }

// `best` is the fewest transfers that a win has taken, and `route` is a game that was left
// unfinished, as the codes of its moves.
pub data Visit { best: Size? = none, route: List<Int> = [] }
Visit is Json

pub fn Visit.moves(self) -> List<Move> { @route.map(Move.from_code) }

pub data Progress {
  visits: Map<Int, Visit> = Map(),
  last_house: Number = 1,
  warns_of_dead_ends: Bool = true,
  has_sound: Bool = true,
}

Progress is Json

pub fn Progress.visit(self, number: Int) -> Visit {
  claim if @visits.get(number) is some(saved) {
    result == saved
  } else {
    result.best is none and result.route.is_empty()
  }

  @visits.get(number) else Visit {}
}

pub fn Progress.record(edit self, number: Number, turn: Turn) {
  // A best score is never lost or made worse, at this house or any other.
  claim every other, visit in old @visits {
    if visit.best is some(before) { @visit(other).best is some(now) and now <= before }
  }

  claim every other: Int { other == number or @visit(other) == old @visit(other) }
  claim identical(self, Progress { ..old self, visits: @visits })

  // A tab tells its own saves from another's by this.
  claim @visit(number).moves() == turn.unfinished_route()

  // An unfinished game is kept, and earns no score.
  claim if not turn.building.is_solved() {
    @visit(number).moves() == turn.route and @visit(number).best == old @visit(number).best
  }

  // A win's transfers become the best score, unless that was fewer, and no game is left to resume.
  spec has_done_better = old @visit(number).best is some(earlier) and earlier < turn.route.size
  claim if turn.building.is_solved() {
    @visit(number).route.is_empty()
      and if has_done_better {
        @visit(number).best == old @visit(number).best
      } else {
        @visit(number).best == turn.route.size
      }
  }

  best = @visit(number).best
  @visits[number] = if turn.building.is_solved() {
    Visit { best: min(turn.route.size, best else turn.route.size) }
  } else {
    Visit { best, route: turn.route.map(move => move.code()) }
  }
}

// Reads what was saved. A value that can't be read takes its default, and the rest are kept.
pub fn Progress.read(text: Str) -> Progress? {
  if json.try_decode<Progress>(text) is some(whole) { return whole }
  saved = try json.try_decode<Map<Text, RawJson>>(text)
  var progress = Progress {}
  for entry in readable<List<RawJson>>(saved.get("visits")) else [] {
    pair = readable<List<RawJson>>(entry) else continue
    number = readable<Int>(pair.get(0)) else continue
    fields = readable<Map<Text, RawJson>>(pair.get(1)) else continue
    edit visit = progress.visits.get_or_insert(number, Visit {})
    if readable<Size>(fields.get("best")) is some(best) {
      visit.best = min(best, visit.best else best)
    }

    if readable<List<Int>>(fields.get("route")) is some(route) { visit.route = route }
  }

  if readable<Number>(saved.get("last_house")) is some(number) { progress.last_house = number }
  if readable<Bool>(saved.get("warns_of_dead_ends")) is some(is_on) {
    progress.warns_of_dead_ends = is_on
  }

  if readable<Bool>(saved.get("has_sound")) is some(is_on) { progress.has_sound = is_on }
  progress
}

// This avoids `json.parse` and `json.decode`, whose error messages would add a lot to the page.
fn readable<T: Json + Owned>(value: RawJson?) -> T? { json.try_decode<T>((try value).text()) }
