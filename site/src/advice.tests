import ./first_houses
import ./house { Number }
import ./lane_houses
import ./model
import ./street

fn expect_advice_to_win(start: Building, choices: [u8]) {
  var timeline = Timeline.resume(start, [])
  moves = model.any_moves(start)
  for choice in choices {
    _ = timeline.transfer(moves[Int(choice) % moves.size])
    if timeline.turn().building.is_solved() {
      _ = timeline.undo()
      break
    }
  }

  if advise(timeline) is some(:back_up(count)) {
    // It goes back no further than it has to.
    expect search.shortest_route(timeline.earlier(count - 1).building) is none
    timeline.back_up(count)
  }

  some(:transfer(_, promised)) = advise(timeline) else panic("it's still at a dead end")
  for left in reverse 1..=promised {
    some(:transfer(move, count)) = advise(timeline) else panic("the advice led to a dead end")
    expect count == left
    if not timeline.transfer(move) { panic("the advice broke the rules") }
  }

  expect timeline.turn().building.is_solved() and advise(timeline) is none
}

test "however a game has gone, following the advice wins it" (choices: List<u8>) {
  set_time_limit(120s)
  for house in first_houses.houses + lane_houses.houses {
    expect_advice_to_win(house.start, choices)
  }
}

test "so it does at a made-up house" (choices: List<u8>, number: Number) {
  expect_advice_to_win(street.house_at(:street(number)).start, choices)
}

fn expect_model_to_agree(start: Building) {
  distances = model.distances(start)
  for state, route in model.routes(start, ends_at_wins: true) {
    timeline = Timeline.resume(start, route)
    expect timeline.turn().route == route

    var passed: List<model.State> = [model.state_of(start)]
    for move in route {
      passed.push(
        model.moved(start, passed[passed.size - 1], move) else panic("a route was refused")
      )
    }

    match advise(timeline) else panic("a game that isn't won has advice") {
      :transfer(move, left) => {
        next = model.moved(start, state, move) else panic("the advice broke the rules")
        expect distances.get(state) == left and distances.get(next) == left - 1
      }
      :back_up(count) => {
        expect count > 0
        expect passed.find_last_where(earlier => distances.has(earlier)) == route.size - count
      }
    }
  }
}

test "the advice at every position is the plain model's" {
  expect_model_to_agree(street.house_at(:street(each(1..=16))).start)
}

test "so it is in the Lane" {
  set_time_limit(120s)
  expect_model_to_agree(lane_houses.houses[each(0..8)].start)
}

// Goes straight to the dead end from which there's most to search, and then marks time there.
fn deep_dead_end(start: Building, depth: Int) -> List<Move> {
  distances = model.distances(start)
  var worst = List<Move>(), most = 0
  for position in search.explore(start, _ => false) {
    if distances.has(model.state_of(position.building)) { continue }
    size = search.explore(position.building, _ => false).size
    if size > most { (worst, most) = (position.route, size) }
  }

  var timeline = Timeline.resume(start, worst)
  for _ in 0..depth - 1 {
    now = timeline.turn().building
    move = now.moves().max_by(move => {
      next = now.after(move) else panic("a move that was listed was refused")
      next.pulls.is_empty()
    }) else panic("there's always a parcel in reach")

    _ = timeline.transfer(move)
  }

  timeline.turn().route
}

test "the way back is found from any depth of a dead end" {
  (start, depth) = (lane_houses.houses[each(1, 3, 4)].start, each(1, 2, 3, 64, 200))
  expect advise(Timeline.resume(start, deep_dead_end(start, depth))) == some(:back_up(depth))
}
