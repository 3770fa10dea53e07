import ./first_houses { houses }

// In house 2, parcel 0 is the keys and parcel 1 the brick, and [0, 1, 0] wins.
fn resumed(route: [Int]) -> List<Int>? {
  turns = replay(houses[1].start, route.map(Move.from_code))
  (try turns.last()).route.map(move => move.code())
}

test resumed {
  []           => some([])
  [0, 1]       => some([0, 1])
  [0, 2, 1]    => some([0])
  [-1, 0]      => some([])
  [0, 1, 0, 0] => some([0, 1])
}

test "a long game is replayed to its end" {
  turns = replay(houses[1].start, List.filled(101, Move { at: 0 }))
  expect turns.size == 102 and turns[101].building.parcels[0].place == :basket
}
