// The game that's being played, and the things that a player can do to it.
import router
import storage
import extra/undo { History }
import ./house { Number }
import ./progress { Progress }
import ./street
import ./playback { Playback }
import ./turn { Turn, replay }
import ./words

live saved = storage.slot("progress", Progress {})
pub live progress = @saved.value

pub var house = street.house_at(number_in_address() else @progress.last_house)
var turn = Turn { building: @house.start }
var history = History<Turn>.new()
var motion = Playback(@house.start)

// The answer to something that changed nothing. It's shown until the next change.
var remark: Text? = none

pub live building = @turn.building
pub live transfers = @turn.route.size
pub live pose = @motion.pose()
pub live is_moving = @motion.is_moving()
pub live best = @progress.visit(@house.number).best
pub live can_undo = @history.can_undo()
pub live can_redo = @history.can_redo()

// The cheering waits until the picture has caught up.
pub live is_won = @building.is_solved() and not @is_moving
pub live news: List<Text> = if @remark is some(remark) { [remark] } else { words.report(@turn) }

fn number_in_address() -> Number? { Number.of(try (try router.query("house")).to_int()) }

// The address says which house is open, so that a link can be shared and Back works.
task follow_address {
  restart on router.url

  number = number_in_address() else {
    router.replace("?house={@house.number}")
    return
  }

  enter(number)
}

// Opens a house where it was left, with its history for Undo.
fn enter(number: Number) {
  if number != @house.number { @house = street.house_at(number) }
  var turns = replay(@house.start, @progress.visit(number).route)
  @turn = turns.pop() else panic("a replay has its first turn")
  @history.clear()
  for earlier in turns { @history.record(earlier) }
  @motion = Playback(@building)
  @remark = none
  @saved.change(it => it.last_house = number)
}

pub action transfer(at: Int) {
  skip if running for at

  if @building.is_solved() { return }
  next = @turn.after(at) else {
    @remark = words.why_refused(@building, at)
    return
  }

  @motion.add_transfer(@building, next.building, next.pulls)
  @history.record(@turn)
  @turn = next
  note_change()

  // The second half of a double click would take the parcel straight out again.
  await sleep(350ms)
}

pub fn undo() {
  if @history.undo(edit @turn) { show_jump() }
}

pub fn redo() {
  if @history.redo(edit @turn) { show_jump() }
}

// This is a step in the history too, so Undo brings back what was abandoned.
pub fn start_over() {
  if @transfers == 0 { return }
  @history.record(@turn)
  @turn = Turn { building: @house.start }
  show_jump()
}

fn show_jump() {
  @motion.rewind_to(@building)
  note_change()
}

fn note_change() {
  @remark = none
  (number, now) = (@house.number, copy @turn)
  @saved.change(it => it.record(number, now))
}

task animate {
  run while @is_moving

  is_instant = Window.matches_media("(prefers-reduced-motion: reduce)")
  var last_frame = await Window.next_frame()
  loop {
    now = await Window.next_frame()
    _ = @motion.advance(if is_instant { 10_000.0 } else { now - last_frame })
    last_frame = now
  }
}
