// The game at one house, with the turns that Undo and Redo go back and forth between.
import ./building { Building, is_within_reach }
import ./move { Move }
import ./turn { Turn, replay }

// The turns before `now` are for Undo, and those after it for Redo. Only this file can make or
// change a Timeline, so its claims hold after any transfers, restarts, undoing and reloads.
pub type Timeline { pub readonly start: Building, turns: List<Turn>, now: Size }
  claim @now < @turns.size and @turns[0].route.is_empty()
  // Each turn's building is where its route leads, so the count is never off.
  claim every turn in @turns { @start.played(turn.route) == turn.building }
  // Each turn is a fresh start, or one transfer on from the turn before it, which wasn't a win.
  claim every i in 1..@turns.size {
    @turns[i].route.is_empty()
      or (@turns[i].follows(@turns[i - 1]) and not @turns[i - 1].building.is_solved())
  }

// Takes up a saved game where it was left, with each of its transfers there to be undone.
pub fn Timeline.resume(start: Building, route: [Move]) -> Timeline {
  claim result.start == start and not result.can_redo()
  claim result.turn().route.is_prefix_of(route) and result.now == result.turn().route.size
  claim start.is_solved() or not result.turn().building.is_solved()

  // It leaves out the rest of the route only if the next transfer is refused, or the game would be
  // over.
  spec done = result.turn().route.size
  claim if done < route.size and start.played(route[..done + 1]) is some(next) {
    next.is_solved() or start.is_solved()
  }

  turns = replay(start, route)
  Timeline { start, now: turns.size - 1, turns }
}

pub fn Timeline.turn(self) -> read Turn {
  claim @start.played(result.route) == result.building

  @turns[@now]
}

pub fn Timeline.can_undo(self) -> Bool { @now > 0 }
pub fn Timeline.can_redo(self) -> Bool { @now + 1 < @turns.size }

// Returns false if the house is solved, or the rules refuse the transfer.
pub fn Timeline.transfer(edit self, move: Move) -> Bool {
  spec before = old @turn()
  claim result == (is_within_reach(before.building, move) and not before.building.is_solved())
  claim if result {
    @turn().follows_by(before, move) and @is_step_from(old self)
  } else {
    identical(self, old self)
  }

  if @turn().building.is_solved() { return false }
  next = @turn().after(move) else return false
  @turns.truncate(@now + 1)
  @turns.push(next)
  @now += 1
  true
}

// This is a step too, so Undo brings back what was abandoned. Returns false if there's no transfer
// to abandon.
pub fn Timeline.start_over(edit self) -> Bool {
  claim result == not (old @turn()).route.is_empty()
  claim if result {
    @turn() == Turn { building: @start } and @is_step_from(old self)
  } else {
    identical(self, old self)
  }

  if @turn().route.is_empty() { return false }
  @turns.truncate(@now + 1)
  @turns.push(Turn { building: @start })
  @now += 1
  true
}

// One turn has been added. All that could be undone still can, and there's nothing to redo.
spec fn Timeline.is_step_from(self, earlier: Timeline) -> Bool {
  @start == earlier.start
    and @now == earlier.now + 1
    and @turns == earlier.turns[..@now] + [@turn()]
}

// Goes on to a game that was played somewhere else, by way of a restart if it doesn't continue this
// one.
pub fn Timeline.catch_up(edit self, route: [Move]) {
  claim @start == old @start and @turn().route == Timeline.resume(@start, route).turn().route

  // Undo can still bring back this turn, and each one before it.
  claim (old @turns)[..old @now + 1].is_prefix_of(@turns) and @now >= old @now

  turns = replay(@start, route)
  done = @turn().route.size
  is_continued = done < turns.size and turns[done].route == @turn().route
  @turns.truncate(@now + 1)
  @turns.extend(turns[if is_continued { done + 1 } else { 0 }..])
  @now = @turns.size - 1
}

// Returns false if there's nothing to undo.
pub fn Timeline.undo(edit self) -> Bool {
  claim result == (old @now > 0)
  claim @start == old @start and @turns == old @turns
  claim @now == old @now - (if result { 1 } else { 0 })

  // Unless it's a restart that's undone, just the last transfer is taken back.
  claim if (old @turn()).route.last() is some(move) {
    (old @turn()).route == @turn().route + [move]
  }

  if not @can_undo() { return false }
  @now -= 1
  true
}

// Returns false if there's nothing to redo.
pub fn Timeline.redo(edit self) -> Bool {
  claim result == (old @now + 1 < @turns.size)
  claim @start == old @start and @turns == old @turns
  claim @now == old @now + (if result { 1 } else { 0 })

  if not @can_redo() { return false }
  @now += 1
  true
}

// Where things stood before the last `count` transfers of this turn's route.
pub spec fn Timeline.without_last(self, count: Int) -> Building? {
  require 0 <= count <= @turn().route.size

  @start.played(@turn().route[..@turn().route.size - count])
}

// The turn that undoing so many transfers would bring back.
pub fn Timeline.earlier(self, count: Int) -> read Turn {
  require 0 <= count <= @turn().route.size
  claim result.building == @without_last(count)

  proof retraces(self, count)
  @turns[@now - count]
}

// Undoes so many transfers at once. Redo brings them back one by one.
pub fn Timeline.back_up(edit self, count: Int) {
  require 0 <= count <= @turn().route.size
  spec route = (old @turn()).route
  claim @turn().route == route[..route.size - count]
  claim @turn().building == (old self).without_last(count)
  claim @start == old @start and @turns == old @turns and @now == old @now - count

  proof retraces(self, count)
  @now -= count
}

// The history agrees with the route: it has a turn for each transfer, and none of those was a win.
proof fn retraces(timeline: Timeline, count: Int) {
  spec route = timeline.turn().route

  require 0 <= count <= route.size

  claim count <= timeline.now
    and timeline.turns[timeline.now - count].route == route[..route.size - count]
  claim count == 0 or not timeline.turns[timeline.now - count].building.is_solved()

  if count > 0 { retraces(timeline, count - 1) }
}

// An unfinished game comes back from its saved route just as it was left.
pub proof fn resumes_as_left(timeline: Timeline) {
  spec left = timeline.turn()

  require not left.building.is_solved()

  claim if Timeline.resume(timeline.start, left.route) returns resumed {
    resumed.turn().route == left.route and resumed.turn().building == left.building
  }

  prove every done in 0..=left.route.size {
    timeline.start.played(left.route[..done]) is some(building) and not building.is_solved()
  } by {
    retraces(timeline, left.route.size - done)
  }
}
