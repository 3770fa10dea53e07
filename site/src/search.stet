// A breadth-first search of the positions that transfers can lead to.
import ./building { Building }

// `route` is a shortest list of parcels to transfer, from the start of the search to `building`.
pub data Position { building: Building, route: List<Int> }

// Lists the positions that can be reached, nearest first, up to the first that's `is_enough`.
pub fn explore(start: Building, is_enough: fn(Position) -> Bool) -> List<Position> {
  var found: List<Position> = [Position { building: start, route: [] }]
  var seen = Set.of([start])
  if is_enough(found[0]) { return found }

  var visited = 0
  while visited < found.size {
    for at in 0..start.parcels.size {
      next = step(found[visited], at) else continue
      if seen.has(next.building) { continue }
      seen.add(next.building)
      is_last = is_enough(next)
      found.push(next)
      if is_last { return found }
    }

    visited += 1
  }

  found
}

fn step(from: Position, at: Int) -> Position? {
  next = try from.building.after(at)
  Position { building: next.building, route: from.route + [at] }
}

// The fewest transfers that deliver everything from here, or none if it can no longer be done.
pub fn shortest_route(start: Building) -> List<Int>? {
  var positions = explore(start, position => position.building.is_solved())
  last = try positions.pop()
  if last.building.is_solved() { last.route } else { none }
}
