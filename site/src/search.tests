import ./first_houses { houses }
import ./house { House }
import ./model
import ./street

// This model tries every sequence of transfers, and remembers nothing.
fn can_finish_within(start: Building, transfers: Int) -> Bool {
  if start.is_solved() { return true }
  if transfers == 0 { return false }
  for move in model.any_moves(start) {
    var next = copy start
    _ = next.transfer(move) catch _ { continue }
    if can_finish_within(next, transfers - 1) { return true }
  }

  false
}

test "the route that's found delivers everything, in par" {
  for house in houses {
    route = shortest_route(house.start) else panic("house {house.number()} has no route")
    var building = copy house.start
    for move in route { _ = building.transfer(move) }
    expect building.is_solved() and route.size == house.par
  }
}

test "no shorter sequence of transfers does it" {
  // That would take too long over houses 10 to 12, which the next test covers.
  for number in [1, 2, 3, 4, 5, 6, 7, 8, 9, 13, 14, 15, 16] {
    house = street.house_at(:street(number))
    expect not can_finish_within(house.start, house.par - 1)
  }
}

fn expect_model_to_agree(house: House) {
  (routes, distances) = (model.routes(house.start), model.distances(house.start))
  expect distances.get(model.state_of(house.start)) == house.par
  expect explore(house.start, _ => false).size == routes.size

  for state, route in routes {
    var building = copy house.start
    for move in route { _ = building.transfer(move) }
    expect model.state_of(building) == state
    expect shortest_route(building)?.size == distances.get(state)
  }
}

test "par, and the way on from every position or the lack of one, agree with the plain model" {
  set_time_limit(120s)
  expect_model_to_agree(street.house_at(:street(each(1..=40))))
}

test "so they do in the Lane" {
  set_time_limit(120s)
  expect_model_to_agree(street.house_at(:lane(each(1..=8))))
}

test "a position with no way home has no route" {
  // In house 2, the brick goes down before the keys are aboard.
  var building = copy houses[1].start
  _ = building.transfer(Move { at: 1 })
  expect shortest_route(building) is none
  expect not can_finish_within(building, 10)
}

test "a solved position needs no transfers" {
  var building = copy houses[0].start
  _ = building.transfer(Move { at: 0 })
  _ = building.transfer(Move { at: 0 })
  expect shortest_route(building) == some([])
}
