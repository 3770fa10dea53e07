import ./first_houses { houses }
import ./move { Move }

fn played(number: Int, route: [Int]) -> Turn {
  var turn = Turn { building: houses[number - 1].start }
  for at in route {
    turn = turn.after(Move { at }) else panic("the route has a transfer that's refused")
  }

  turn
}

test "each pull gets a line, with the weights that caused it" {
  expect report(played(2, [0, 1])) == [
    "Brick loaded into Violet.",
    "Violet (6 lb) lifts Yellow (1 lb) by 1 floor.",
    "Violet (6 lb) lifts Blue (2 lb) by 2 floors.",
    "Violet (6 lb) lifts Green (4 lb) by 1 floor.",
  ]
}

test "when nothing moves, it says whether friction or the stops are the reason" {
  low = rope.Basket { pounds: 9, floor: 1, lowest: 1, highest: 5 }
  high = rope.Basket { ..low, pounds: 1, floor: 5 }
  expect why_still(Building([low, high], [], 0))
    == "Nothing moves: no basket with room to sink outweighs one with room to rise."
  expect report(played(2, [0, 0])) == [
    "Keys left on floor 3.",
    "Nothing moves: Violet outweighs Yellow by 1 lb, and friction holds that.",
  ]
}

test "a refusal says where the basket is" {
  expect why_refused(houses[2].start, 0) == "Red is on floor 3, so it can't reach the cake."
}

test "the picture's description has each basket's weight, floor and stops" {
  expect describe(played(2, [0]).building)
    == "A house with a friction of 1 lb."
      + " Red (5 lb) is on floor 2, with stops at 2 and 5."
      + " Yellow (1 lb) is on floor 4, with stops at 3 and 5."
      + " Green (4 lb) is on floor 2, with stops at 2 and 4."
      + " Blue (2 lb) is on floor 3, with stops at 1 and 5."
      + " Violet (2 lb) is on floor 5, with stops at 1 and 5."
}

test "the last delivery ends the story" {
  expect report(played(2, [0, 1, 0])) == ["Keys delivered to floor 5.", "That's everything."]
}
