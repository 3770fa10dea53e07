// What's kept between visits.
import json { Json, RawJson }
import ./house { Address, LaneNumber, Number }
import ./move { Move }
import ./turn { Turn }

// `best` is the fewest transfers that a win has taken, and `route` is a game that was left
// unfinished, as the codes of its moves.
pub data Visit { best: Size? = none, route: List<Int> = [] }
Visit is Json

pub fn Visit.moves(self) -> List<Move> { @route.map(Move.from_code) }

// `visits` and `last_house` are the street's. There's a `last_lane` only if the house that was
// opened last is in the Lane.
pub data Progress {
  visits: Map<Int, Visit> = Map(),
  last_house: Number = 1,
  warns_of_dead_ends: Bool = true,
  has_sound: Bool = true,
  lane_visits: Map<Int, Visit> = Map(),
  last_lane: LaneNumber? = none,
}

Progress is Json

pub fn Progress.visit(self, address: Address) -> Visit {
  claim if @saved_visit(address) is some(saved) {
    result == saved
  } else {
    result.best is none and result.route.is_empty()
  }

  @saved_visit(address) else Visit {}
}

fn Progress.saved_visit(self, address: Address) -> Visit? {
  match address {
    :street(number) => @visits.get(number)
    :lane(number) => @lane_visits.get(number)
  }
}

pub fn Progress.last_address(self) -> Address {
  if @last_lane is some(number) { :lane(number) } else { :street(@last_house) }
}

pub fn Progress.note_visit(edit self, address: Address) {
  claim @last_address() == address
  claim identical(self, Progress { ..old self, last_house: @last_house, last_lane: @last_lane })

  match address {
    :street(number) => {
      @last_house = number
      @last_lane = none
    }
    :lane(number) => @last_lane = number
  }
}

pub fn Progress.record(edit self, address: Address, turn: Turn) {
  // A best score is never lost or made worse, at this house or any other.
  claim every other: Address {
    if old @visit(other).best is some(before) { @visit(other).best is some(now) and now <= before }
  }

  claim every other: Address { other == address or @visit(other) == old @visit(other) }

  // Playing in the Lane alters nothing of the street's, and the other way round.
  claim match address {
    :street(_) => identical(self, Progress { ..old self, visits: @visits })
    :lane(_) => identical(self, Progress { ..old self, lane_visits: @lane_visits })
  }

  // An unfinished game is kept, and a win leaves none. A tab tells its own saves from another's by
  // this.
  claim @visit(address).moves() == turn.unfinished_route()

  // A win's transfers become the best score, unless that was fewer. Nothing else earns a score.
  spec has_done_better = old @visit(address).best is some(earlier) and earlier < turn.route.size
  claim if turn.building.is_solved() and not has_done_better {
    @visit(address).best == turn.route.size
  } else {
    @visit(address).best == old @visit(address).best
  }

  best = @visit(address).best
  visit = if turn.building.is_solved() {
    Visit { best: min(turn.route.size, best else turn.route.size) }
  } else {
    Visit { best, route: turn.route.map(move => move.code()) }
  }

  match address {
    :street(number) => @visits[number] = visit
    :lane(number) => @lane_visits[number] = visit
  }
}

// Reads what was saved. A value that can't be read takes its default, and the rest are kept.
pub fn Progress.read(text: Str) -> Progress? {
  if json.try_decode<Progress>(text) is some(whole) { return whole }
  saved = try json.try_decode<Map<Text, RawJson>>(text)
  var progress = Progress {
    visits: readable_visits(saved.get("visits")),
    lane_visits: readable_visits(saved.get("lane_visits")),
    last_lane: readable<LaneNumber>(saved.get("last_lane")),
  }

  if readable<Number>(saved.get("last_house")) is some(number) { progress.last_house = number }
  if readable<Bool>(saved.get("warns_of_dead_ends")) is some(is_on) {
    progress.warns_of_dead_ends = is_on
  }

  if readable<Bool>(saved.get("has_sound")) is some(is_on) { progress.has_sound = is_on }
  progress
}

fn readable_visits(list: RawJson?) -> Map<Int, Visit> {
  var visits = Map<Int, Visit>()
  for entry in readable<List<RawJson>>(list) else [] {
    pair = readable<List<RawJson>>(entry) else continue
    number = readable<Int>(pair.get(0)) else continue
    fields = readable<Map<Text, RawJson>>(pair.get(1)) else continue
    edit visit = visits.get_or_insert(number, Visit {})
    if readable<Size>(fields.get("best")) is some(best) {
      visit.best = min(best, visit.best else best)
    }

    if readable<List<Int>>(fields.get("route")) is some(route) { visit.route = route }
  }

  visits
}

// This avoids `json.parse` and `json.decode`, whose error messages would add a lot to the page.
fn readable<T: Json + Owned>(value: RawJson?) -> T? { json.try_decode<T>((try value).text()) }
