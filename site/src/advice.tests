import ./first_houses { houses }

test "however a game has gone, following the advice wins it" (choices: List<u8>, index: u8) {
  start = houses[Int(index) % 10].start
  var timeline = Timeline.resume(start, [])
  for choice in choices {
    _ = timeline.transfer(Int(choice) % start.parcels.size)
    if timeline.turn().building.is_solved() {
      _ = timeline.undo()
      break
    }
  }

  if advise(timeline) is some(:back_up(count)) {
    // It goes back no further than it has to.
    expect search.shortest_route(timeline.earlier(count - 1).building) is none
    timeline.back_up(count)
  }

  some(:transfer(_, promised)) = advise(timeline) else panic("it's still at a dead end")
  for left in reverse 1..=promised {
    some(:transfer(at, count)) = advise(timeline) else panic("the advice led to a dead end")
    expect count == left
    if not timeline.transfer(at) { panic("the advice broke the rules") }
  }

  expect timeline.turn().building.is_solved() and advise(timeline) is none
}
