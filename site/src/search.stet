// A breadth-first search of the positions that transfers can lead to.
import ./building { Building }
import ./move { Move }

// `route` is a shortest list of transfers, from the start of the search to `building`.
pub data Position { building: Building, route: List<Move> }

// The rules allow each of these transfers in turn, and then everything has been delivered.
pub spec fn wins(start: Building, route: [Move]) -> Bool {
  start.played(route) is some(end) and end.is_solved()
}

// A route of any length. A List has a longest, which couldn't be made one transfer longer.
pub spec data Plan { route: List<Move> }

pub spec fn can_be_won(start: Building) -> Bool {
  any plan: Plan { wins(start, plan.route) }
}

// Some route of this many transfers wins, and no shorter one does.
pub spec fn is_fewest(start: Building, transfers: Int) -> Bool {
  (any route: List<Move> { wins(start, route) and route.size == transfers })
    and every route: List<Move> { not wins(start, route) or route.size >= transfers }
}

// The fewest transfers that deliver everything from here, or none if it can no longer be done.
pub fn shortest_route(start: Building) -> List<Move>? {
  claim (result is not none) == can_be_won(start)
  claim if result is some(route) { wins(start, route) and is_fewest(start, route.size) }

  var positions = explore(start, building => building.is_solved())
  last = try positions.pop()
  if last.building.is_solved() { last.route } else { none }
}

// Lists the positions that can be reached, nearest first. It stops at the first that `is_goal`, or
// once it has `most` of them.
pub fn explore(
  start: Building,
  is_goal: pure fn(Building) -> Bool,
  most: Int? = none,
) -> List<Position> {
  claim result.size >= 1 and is_nearest_first(start, result)
  claim every i in 0..result.size - 1 { not is_goal(result[i].building) }

  // It misses nothing that's nearer than the last, and nothing at all unless it was cut short.
  spec last = result[result.size - 1]
  spec is_cut_short = is_goal(last.building) or most == result.size
  claim every route: List<Move> {
    if route.size < last.route.size { covers(result, start, route) }
  }

  claim is_cut_short or every plan: Plan { covers(result, start, plan.route) }

  var found: List<Position> = [Position { building: start, route: [] }]
  var seen = Set.of([start])
  if is_goal(start) or most == 1 { return found }

  var visited = 0
  while visited < found.size {
    moves = found[visited].building.moves()
    for tried, move in moves {
      invariant is_searched(start, found, visited) and is_queue(start, found, seen, visited)
      invariant every earlier in 0..tried { is_tried(found, found[visited], moves[earlier]) }

      next = step(found[visited], move) else panic("a move that was listed was refused")
      if seen.has(next.building) { continue }
      seen.add(next.building)
      is_last = is_goal(next.building) or most == found.size + 1

      // The search may stop here, and every shorter route has been covered by now.
      prove every route: List<Move> {
        if route.size < next.route.size { covers(found, start, route) }
      } by {
        misses_nothing(start, found, visited, route)
      }

      found.push(next)
      if is_last { return found }
    }

    visited += 1
  }

  // No position is left to visit, so a route of any length is covered.
  prove every plan: Plan { covers(found, start, plan.route) } by {
    misses_nothing(start, found, visited, plan.route)
  }

  prove every route: List<Move> { covers(found, start, route) } by {
    misses_nothing(start, found, visited, route)
  }

  found
}

fn step(from: Position, move: Move) -> Position? {
  next = try from.building.after(move)
  Position { building: next.building, route: from.route + [move] }
}

// The rest of this file is for the proof of `explore`.

// Each position's route leads to its building, and the routes never get shorter.
spec fn is_nearest_first(start: Building, found: [Position]) -> Bool {
  every later, position in found {
    start.played(position.route) == position.building
      and every earlier in 0..later { found[earlier].route.size <= position.route.size }
  }
}

// The list has this building, by a route of at most so many transfers.
spec fn lists(found: [Position], building: Building, transfers: Int) -> Bool {
  any position in found {
    position.building == building and position.route.size <= transfers
  }
}

// If the rules allow this route, the list has where it leads, by one that's no longer.
spec fn covers(found: [Position], start: Building, route: [Move]) -> Bool {
  if start.played(route) is some(end) { lists(found, end, route.size) }
}

// The list has whatever this transfer leads to.
spec fn is_tried(found: [Position], from: Position, move: Move) -> Bool {
  if from.building.after(move) is some(next) { lists(found, next.building, from.route.size + 1) }
}

// Every transfer has been tried from each of the first `visited` positions.
spec fn is_searched(start: Building, found: [Position], visited: Int) -> Bool {
  lists(found, start, 0) and 0 <= visited <= found.size and every i in 0..visited {
    every move: Move { is_tried(found, found[i], move) }
  }
}

// All that has been seen is listed, and is at most one transfer further than the next to visit.
spec fn is_queue(start: Building, found: [Position], seen: Set<Building>, visited: Int) -> Bool {
  is_nearest_first(start, found)
    and (every building in seen {
      any position in found { position.building == building }
    })
    and every position in found {
      if found.get(visited) is some(next) { position.route.size <= next.route.size + 1 }
    }
}

// Take a route that's no longer than any that's still to visit. Without its last transfer, it leads
// to a position that has been visited, and that transfer was tried from there.
proof fn misses_nothing(start: Building, found: [Position], visited: Int, route: [Move]) {
  require is_searched(start, found, visited)
  require every i in visited..found.size { route.size <= found[i].route.size }
  claim covers(found, start, route)

  if route.size > 0 {
    misses_nothing(start, found, visited, route[..route.size - 1])
  }
}
