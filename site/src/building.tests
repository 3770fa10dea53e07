const bread = Move { at: 0 }
const brick = Move { at: 1 }

// The bread is level with the left basket and is wanted on floor 1. The brick is level with
// nothing.
fn two_baskets() -> Building {
  Building(
    [
      Basket { pounds: 2, floor: 4, lowest: 1, highest: 4 },
      Basket { pounds: 2, floor: 1, lowest: 1, highest: 5 },
    ],
    [
      Parcel { item: :bread, bay: 0, place: :window(4), home: Sill { bay: 0, floor: 1 } },
      Parcel { item: :brick, bay: 1, place: :window(4) },
    ],
    1,
  )
}

test "loading one basket moves the other" {
  var building = two_baskets()
  expect building.transfer(bread) == [Pull { sinker: 0, riser: 1, floors: 3 }]
  expect building.floors() == [1, 4]
  expect building.baskets.map(basket => basket.pounds) == [4, 2]
}

test "a parcel can't be loaded from another floor" {
  var building = two_baskets()
  expect building.transfer(brick) fails OutOfReach {}
  expect building == two_baskets()
}

test "a parcel is delivered only once it's out of the basket" {
  var building = two_baskets()
  _ = building.transfer(bread)
  expect not building.is_solved()
  expect building.transfer(bread) == []
  expect building.is_solved()
}

test "the right floor in another column isn't a delivery" {
  home = Sill { bay: each(0, 1), floor: 4 }
  loaf = Parcel { item: :bread, bay: 0, place: :window(4), home }
  expect Building(two_baskets().baskets, [loaf], 1).is_solved() == (home.bay == 0)
}

test "a parcel is left where its basket was, though the basket then leaves" {
  var building = two_baskets()
  _ = building.transfer(bread)
  _ = building.transfer(brick)
  expect building.floors() == [4, 1]
  _ = building.transfer(brick)
  expect building.parcels[brick.at].place == :window(1)
  expect building.floors() == [1, 4]
}

test "a new building settles before anyone touches it" {
  heavy = Basket { pounds: 5, floor: 3, lowest: 1, highest: 5 }
  expect Building([heavy, Basket { ..heavy, pounds: 1 }], [], 1).floors() == [1, 5]
}

// The bread is at the window between two baskets, which hang at these floors.
fn bread_between(left: rope.Floor, right: rope.Floor, shared: List<Sill>) -> Building {
  Building(
    [
      Basket { pounds: 2, floor: left, lowest: 1, highest: 5 },
      Basket { pounds: 2, floor: right, lowest: 1, highest: 5 },
    ],
    [Parcel { item: :bread, bay: 1, place: :window(3) }],
    1,
    shared: shared,
  )
}

const middle = Sill { bay: 1, floor: 3 }
const bread_across = Move { at: 0, crosses: true }

test "either basket loads from a shared window, but only when it's level" {
  expect bread_between(3, 3, [middle]).moves_of(0) == [bread_across, bread]
  expect bread_between(3, 4, [middle]).moves_of(0) == [bread_across]
  expect bread_between(4, 3, [middle]).moves_of(0) == [bread]
  expect bread_between(4, 2, [middle]).moves_of(0) == []
}

test "the basket on the left can't reach a window that isn't shared, though another is" {
  var building = bread_between(3, 3, [Sill { bay: 1, floor: 2 }])
  expect building.moves_of(0) == [bread]
  expect building.transfer(bread_across) fails OutOfReach {}
}

test "a parcel weighs on whichever basket holds it" {
  var building = bread_between(3, 3, [middle])
  expect building.transfer(bread_across) == [Pull { sinker: 0, riser: 1, floors: 2 }]
  expect building.baskets.map(basket => basket.pounds) == [4, 2]

  // The basket has left the shared window behind, so the bread stays in its new column.
  expect building.moves_of(0) == [bread]
  _ = building.transfer(bread)
  expect building.parcels[0].is_at(Sill { bay: 0, floor: 1 })
}

test "a basket unloads at the shared window on its right, and there's none past the last" {
  var building = bread_between(3, 5, [middle, Sill { bay: 1, floor: 5 }])
  expect building.transfer(bread_across) == []
  expect building.moves_of(0) == [bread, bread_across]
  _ = building.transfer(bread_across)
  expect building.parcels[0].is_at(middle)
  expect building.baskets.map(basket => basket.pounds) == [2, 2]

  building = bread_between(5, 3, [middle])
  expect building.transfer(bread) == [] and building.moves_of(0) == [bread]
}
