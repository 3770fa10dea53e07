import ./first_houses { houses }

test "however a game has gone, following the advice wins it" (choices: List<u8>, index: u8) {
  start = houses[Int(index) % 10].start
  var turns: List<Turn> = [Turn { building: start }]
  for choice in choices {
    next = turns[turns.size - 1].after(Int(choice) % start.parcels.size) else continue
    if next.building.is_solved() { break }
    turns.push(next)
  }

  if advise(start, turns[turns.size - 1]) is some(:back_up(count)) {
    // It goes back no further than it has to.
    expect search.shortest_route(turns[turns.size - count].building) is none
    turns.truncate(turns.size - count)
  }

  var turn = copy turns[turns.size - 1]
  some(:transfer(_, promised)) = advise(start, turn) else panic("it's still at a dead end")
  for left in reverse 1..=promised {
    some(:transfer(at, count)) = advise(start, turn) else panic("the advice led to a dead end")
    expect count == left
    turn = turn.after(at) else panic("the advice broke the rules")
  }

  expect turn.building.is_solved() and advise(start, turn) is none
}
