// The game that's being played, and the things that a player can do to it.
import extra/undo { History }
import ./first_houses { houses }
import ./playback { Playback }
import ./turn { Turn }
import ./words

pub var house = houses[0]
pub var turn = Turn { building: houses[0].start }
var history = History<Turn>.new()
var motion = Playback(houses[0].start)

// The answer to something that changed nothing. It's shown until the next change.
var remark: Text? = none

pub live building = @turn.building
pub live transfers = @turn.route.size
pub live pose = @motion.pose()
pub live is_moving = @motion.is_moving()
pub live can_undo = @history.can_undo()
pub live can_redo = @history.can_redo()

// The cheering waits until the picture has caught up.
pub live is_won = @building.is_solved() and not @is_moving
pub live news: List<Text> = if @remark is some(remark) { [remark] } else { words.report(@turn) }

pub action transfer(at: Int) {
  skip if running for at

  if @building.is_solved() { return }
  next = @turn.after(at) else {
    @remark = words.why_refused(@building, at)
    return
  }

  @motion.add_transfer(@building, next.building, next.pulls)
  @history.record(@turn)
  @turn = next
  @remark = none

  // The second half of a double click would take the parcel straight out again.
  await sleep(350ms)
}

pub fn undo() {
  if @history.undo(edit @turn) { show_jump() }
}

pub fn redo() {
  if @history.redo(edit @turn) { show_jump() }
}

// This is a step in the history too, so Undo brings back what was abandoned.
pub fn start_over() {
  if @transfers == 0 { return }
  @history.record(@turn)
  @turn = Turn { building: @house.start }
  show_jump()
}

fn show_jump() {
  @motion.rewind_to(@building)
  @remark = none
}

task animate {
  run while @is_moving

  is_instant = Window.matches_media("(prefers-reduced-motion: reduce)")
  var last_frame = await Window.next_frame()
  loop {
    now = await Window.next_frame()
    _ = @motion.advance(if is_instant { 10_000.0 } else { now - last_frame })
    last_frame = now
  }
}
