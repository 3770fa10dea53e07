// What's kept between visits.
import json { Json }
import ./house { Number }
import ./turn { Turn }

// `best` is the fewest transfers that a win has taken, and `route` is a game that was left
// unfinished.
pub data Visit { best: Size? = none, route: List<Int> = [] }
Visit is Json

pub data Progress {
  visits: Map<Int, Visit> = Map(),
  last_house: Number = 1,
  warns_of_dead_ends: Bool = true,
  has_sound: Bool = true,
}

Progress is Json

pub fn Progress.visit(self, number: Int) -> Visit {
  claim if @visits.get(number) is some(saved) {
    result == saved
  } else {
    result.best is none and result.route.is_empty()
  }

  @visits.get(number) else Visit {}
}

pub fn Progress.record(edit self, number: Number, turn: Turn) {
  // A best score is never lost or made worse, at this house or any other.
  claim every other, visit in old @visits {
    if visit.best is some(before) { @visit(other).best is some(now) and now <= before }
  }

  claim every other: Int { other == number or @visit(other) == old @visit(other) }
  claim identical(self, Progress { ..old self, visits: @visits })

  // An unfinished game is kept, and earns no score.
  claim if not turn.building.is_solved() {
    @visit(number).route == turn.route and @visit(number).best == old @visit(number).best
  }

  // A win's transfers become the best score, unless that was fewer, and no game is left to resume.
  spec has_done_better = old @visit(number).best is some(earlier) and earlier < turn.route.size
  claim if turn.building.is_solved() {
    @visit(number).route.is_empty()
      and if has_done_better {
        @visit(number).best == old @visit(number).best
      } else {
        @visit(number).best == turn.route.size
      }
  }

  best = @visit(number).best
  @visits[number] = if turn.building.is_solved() {
    Visit { best: min(turn.route.size, best else turn.route.size) }
  } else {
    Visit { best, route: turn.route }
  }
}

// Reads what was saved. A value that can't be read takes its default, and the rest are kept.
pub fn Progress.read(text: Str) -> Progress? {
  if json.try_decode<Progress>(text) is some(whole) { return whole }
  lenient = json.Options { allow_duplicates: true, keep_deeper_raw: true }
  saved = json.parse_with(text, lenient) catch _ { return none }
  var progress = Progress {}
  if saved.at("visits").value() is :list(entries) { progress.visits = readable_visits(entries) }
  if readable<Number>(saved.at("last_house")) is some(number) { progress.last_house = number }
  if saved.at("warns_of_dead_ends").as_bool() is some(is_on) { progress.warns_of_dead_ends = is_on }
  if saved.at("has_sound").as_bool() is some(is_on) { progress.has_sound = is_on }
  progress
}

fn readable_visits(entries: json.Items) -> Map<Int, Visit> {
  var visits = Map<Int, Visit>()
  for entry in copy entries {
    number = entry.item(0).as_int() else continue
    edit visit = visits.get_or_insert(number, Visit {})
    if readable<Size>(entry.item(1).at("best")) is some(best) {
      visit.best = min(best, visit.best else best)
    }

    if readable<List<Int>>(entry.item(1).at("route")) is some(route) { visit.route = route }
  }

  visits
}

fn readable<T: Json + Owned>(node: json.Node) -> T? {
  node.decode<T>() catch _ { return none }
}
