// A basket whose stops are at floors 1 and 5, unless it's given others.
fn basket(pounds: Size, floor: Floor, lowest: Floor = 1, highest: Floor = 5) -> Basket {
  Basket { pounds, floor, lowest, highest }
}

fn floors_at_rest(take baskets: List<Basket>, friction: Friction) -> List<Int> {
  _ = settle(edit baskets, friction)
  baskets.map(basket => Int(basket.floor))
}

test "a difference that only equals the friction moves nothing" {
  expect floors_at_rest([basket(5, 3), basket(3, 3)], 2) == [3, 3]
  expect floors_at_rest([basket(6, 3), basket(3, 3)], 2) == [1, 5]
}

test "a pair stops as soon as either of them meets a stop" {
  expect floors_at_rest([basket(6, 5, lowest: 4), basket(1, 1)], 0) == [4, 2]
  expect floors_at_rest([basket(6, 5), basket(1, 1, highest: 3)], 0) == [3, 3]
}

test "the heaviest draws the lightest, and then the rest settle in turn" {
  var baskets: List<Basket> = [basket(6, 5), basket(1, 2), basket(9, 2), basket(3, 1)]
  expect settle(edit baskets, 1) == [
    Pull { sinker: 2, riser: 1, floors: 1 },
    Pull { sinker: 0, riser: 1, floors: 2 },
    Pull { sinker: 0, riser: 3, floors: 2 },
  ]
  expect baskets.map(basket => Int(basket.floor)) == [1, 5, 1, 3]
}

test "of two that weigh the same, the left one goes first" {
  expect floors_at_rest([basket(4, 3), basket(4, 3), basket(1, 4)], 0) == [2, 3, 5]
  expect floors_at_rest([basket(4, 2), basket(1, 3), basket(1, 3)], 0) == [1, 4, 3]
}

test "a basket can't move with nothing to take up the rope" {
  expect floors_at_rest([], 0) == []
  expect floors_at_rest([basket(9, 3)], 0) == [3]
  expect floors_at_rest([basket(9, 3), basket(1, 5)], 0) == [3, 5]
}

// The model tries every pair, moves the best of them by one floor, and starts again.
fn creep_to_rest(take baskets: List<Basket>, friction: Int) -> List<Int> {
  loop {
    var pairs = List<(Int, Int, Int)>()
    for i, down in baskets {
      for j, up in baskets {
        has_room = down.floor != down.lowest and up.floor != up.highest
        if has_room { pairs.push((up.pounds - down.pounds, i, j)) }
      }
    }

    (difference, i, j) = pairs.sorted().first() else break
    if -difference <= friction { break }
    baskets[i].floor -= 1
    baskets[j].floor += 1
  }

  baskets.map(basket => Int(basket.floor))
}

test "settling agrees with a model that moves a floor at a time" (
  shapes: List<(u8, Floor, Floor, Floor)>,
  friction: Friction,
) {
  baskets = shapes.map(((pounds, a, b, c)) => {
    floors = [a, b, c].sorted()
    basket(Int(pounds) % 14, floors[1], lowest: floors[0], highest: floors[2])
  })

  expect floors_at_rest(baskets, friction) == creep_to_rest(baskets, friction)
}
