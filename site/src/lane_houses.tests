import ./model
import ./search

test "the houses are numbered in order, and their pars rise" {
  expect houses.map(it => it.address)
    == List.filled_by(house.lane_length, i => house.Address.lane(i + 1))
  expect houses.map(it => it.par) == [4, 8, 9, 11, 13, 15, 18, 22]
}

test "each par is the fewest transfers, by the search and by the plain model" {
  House { start, par, .. } = houses[each(0..8)]
  expect search.shortest_route(start)?.size == par
  expect model.distances(start).get(model.state_of(start)) == par
}

test "none can be won without its shared windows" {
  start = houses[each(0..8)].start
  expect search.shortest_route(Building(start.baskets, start.parcels, start.friction)) is none
}

test "the cheese has to cross two shared windows in house 3, and three in house 8" {
  for (number, crossings) in [(3, 2), (8, 3)] {
    cheese = houses[number - 1].start.parcels[0]
    expect cheese.item == :cheese and cheese.home?.bay == cheese.bay - crossings
  }
}

test "house 4 is won by moving mere weights to other columns, since its one errand can't cross" {
  start = houses[3].start
  expect start.parcels.filter(it => it.home is not none).map(it => it.bay) == [4]
  expect start.shared == [window(:green, 3)]
}

test "a parcel changes columns only at a shared window that's level with its basket" {
  start = houses[each(0..8)].start
  for position in search.explore(start, _ => false) {
    before = position.building
    for move in model.any_moves(start) {
      after = before.after(move)?.building else continue
      (was, now) = (before.parcels[move.at], after.parcels[move.at])
      expect after.parcels.map(it => it.item) == start.parcels.map(it => it.item)
      expect every at, other in before.parcels { at == move.at or after.parcels[at] == other }
      if was.bay == now.bay { continue }
      (aboard, ashore) = if was.place == :basket { (was, now) } else { (now, was) }
      beside = Sill { bay: aboard.bay + 1, floor: before.baskets[aboard.bay].floor }
      expect aboard.place == :basket and ashore.is_at(beside) and start.shared.has(beside)
    }
  }
}
