import ./first_houses { basket }
import ./lane_houses
import ./model
import ./parcel { Parcel, Sill }
import ./street
import ./timeline { Timeline }

fn played(number: Int, route: [Int]) -> Building {
  start = first_houses.houses[number - 1].start
  Timeline.resume(start, route.map(Move.from_code)).turn().building
}

test "a press delivers in the order of the list, and not of loading" {
  expect press(played(7, [])) == []
  expect press(played(7, [1, 0])) == [Move { at: 0 }, Move { at: 1 }]
}

test "a parcel that's carried away before its turn stays aboard" {
  // The brick, the fish and the dog are loaded.
  building = played(11, [5, 1, 0])
  expect handover(building, 1) == Move { at: 1 } and press(building) == [Move { at: 0 }]
}

// No house in the Lane has a neighbor who's delivered to from the left, so this one is made up.
test "a neighbor at a shared window is delivered to from the basket on its left" {
  home = Sill { bay: 1, floor: 3 }
  is_shared = each(true, false)
  var building = Building(
    [basket(2, 3, (1, 5)), basket(2, 5, (1, 5))],
    [Parcel { item: :keys, bay: 0, place: :window(3), home }],
    1,
    shared: if is_shared { [home] } else { [] },
  )

  _ = building.transfer(Move { at: 0 })
  expect press(building) == if is_shared { [Move { at: 0, crosses: true }] } else { [] }
}

fn expect_model_to_agree(start: Building) {
  for state, route in model.routes(start, ends_at_wins: true) {
    expect press(Timeline.resume(start, route).turn().building) == model.pressed(start, state)
  }
}

test "at every position of houses 1 to 16, a press is what the plain model makes of it" {
  set_time_limit(120s)
  expect_model_to_agree(street.house_at(:street(each(1..=16))).start)
}

test "so it is at every position in the Lane" {
  set_time_limit(120s)
  expect_model_to_agree(lane_houses.houses[each(0..8)].start)
}
