import ./first_houses { houses }
import ./lane_houses
import ./playing { played }

test "each pull gets a line, with the weights that caused it" {
  expect report(played(:street(2), [0, 1])) == [
    "Brick loaded into Violet.",
    "Violet (6 lb) lifts Yellow (1 lb) by 1 floor.",
    "Violet (6 lb) lifts Blue (2 lb) by 2 floors.",
    "Violet (6 lb) lifts Green (4 lb) by 1 floor.",
  ]
}

test "when nothing moves, it says whether friction or the stops are the reason" {
  low = rope.Basket { pounds: 9, floor: 1, lowest: 1, highest: 5 }
  high = rope.Basket { ..low, pounds: 1, floor: 5 }
  expect why_still(Building([low, high], [], 0))
    == "Nothing moves: no basket with room to sink outweighs one with room to rise."
  expect report(played(:street(2), [0, 0])) == [
    "Keys left on floor 3.",
    "Nothing moves: Violet outweighs Yellow by 1 lb, and friction holds that.",
  ]
}

test "a refusal says where the basket is" {
  expect why_refused(houses[2].start, 0) == "Red is on floor 3, so it can't reach the cake."
}

test "the picture's description has each basket's weight, floor and stops" {
  expect describe(played(:street(2), [0]).building)
    == "A house with a friction of 1 lb."
      + " Red (5 lb) is on floor 2, with stops at 2 and 5."
      + " Yellow (1 lb) is on floor 4, with stops at 3 and 5."
      + " Green (4 lb) is on floor 2, with stops at 2 and 4."
      + " Blue (2 lb) is on floor 3, with stops at 1 and 5."
      + " Violet (2 lb) is on floor 5, with stops at 1 and 5."
}

test "the last delivery ends the story" {
  expect report(played(:street(2), [0, 1, 0]))
    == ["Keys delivered to floor 5.", "That's everything."]
}

test "in the Lane, a window is named by its column too" {
  route = [0, -1, 0, 0]
  turns = List.filled_by(5, done => played(:lane(1), route[..done]))
  expect turns.map(it => whereabouts(it.building, it.building.parcels[0])) == [
    "At Yellow 5, wanted at Green 1",
    "In Yellow, wanted at Green 1",
    "At Green 3, wanted at Green 1",
    "In Green, wanted at Green 1",
    "Delivered to Green 1",
  ]
  expect turns[1..].map(it => report(it)[0]) == [
    "Bread loaded into Yellow.",
    "Bread left at Green 3.",
    "Bread loaded into Green.",
    "Bread delivered to Green 1.",
  ]
}

test "a hint in the Lane says which basket or window" {
  (aboard, ashore) = (played(:lane(1), [0]).building, played(:lane(1), [0, -1]).building)
  expect aboard.moves_of(0).map(move => hint(aboard, move, 3)[0])
    == ["Unload the bread at Yellow 3.", "Unload the bread at Green 3."]
  expect ashore.moves_of(0).map(move => hint(ashore, move, 2)[0])
    == ["Load the bread into Yellow.", "Load the bread into Green."]
}

test "a refusal names each basket that serves the window" {
  expect why_refused(played(:lane(2), [0]).building, 1)
    == "Violet is on floor 3, so it can't reach the keys."
  expect why_refused(played(:lane(2), [1, 0, -1, 1, 0]).building, 1)
    == "Blue is on floor 5 and Violet is on floor 1, so neither can reach the keys."
}

test "the picture's description names each shared window" {
  expect describe(lane_houses.houses[2].start).ends_with(
    " Violet (3 lb) is on floor 5, with stops at 3 and 5."
      + " The window Yellow 4 is shared by Red and Yellow."
      + " The window Green 5 is shared by Yellow and Green."
  )
}
