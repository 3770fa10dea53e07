const bread = 0
const brick = 1

// The bread is level with the left basket and is wanted on floor 1. The brick is level with
// nothing.
fn two_baskets() -> Building {
  Building(
    [
      Basket { pounds: 2, floor: 4, lowest: 1, highest: 4 },
      Basket { pounds: 2, floor: 1, lowest: 1, highest: 5 },
    ],
    [
      Parcel { item: :bread, bay: 0, place: :window(4), home: parcel.Sill { bay: 0, floor: 1 } },
      Parcel { item: :brick, bay: 1, place: :window(4) },
    ],
    1,
  )
}

test "loading one basket moves the other" {
  var building = two_baskets()
  expect building.transfer(bread) == [Pull { sinker: 0, riser: 1, floors: 3 }]
  expect building.floors() == [1, 4]
  expect building.baskets.map(basket => basket.pounds) == [4, 2]
}

test "a parcel can't be loaded from another floor" {
  var building = two_baskets()
  expect building.transfer(brick) fails NotLevel {}
  expect building == two_baskets()
}

test "a parcel is delivered only once it's out of the basket" {
  var building = two_baskets()
  _ = building.transfer(bread)
  expect not building.is_solved()
  expect building.transfer(bread) == []
  expect building.is_solved()
}

test "the right floor in another column isn't a delivery" {
  home = parcel.Sill { bay: each(0, 1), floor: 4 }
  loaf = Parcel { item: :bread, bay: 0, place: :window(4), home }
  expect Building(two_baskets().baskets, [loaf], 1).is_solved() == (home.bay == 0)
}

test "a parcel is left where its basket was, though the basket then leaves" {
  var building = two_baskets()
  _ = building.transfer(bread)
  _ = building.transfer(brick)
  expect building.floors() == [4, 1]
  _ = building.transfer(brick)
  expect building.parcels[brick].place == :window(1)
  expect building.floors() == [1, 4]
}

test "a new building settles before anyone touches it" {
  heavy = Basket { pounds: 5, floor: 3, lowest: 1, highest: 5 }
  expect Building([heavy, Basket { ..heavy, pounds: 1 }], [], 1).floors() == [1, 5]
}
