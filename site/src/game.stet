// The game that's being played, and the things that a player can do to it.
import router
import storage
import extra/undo { History }
import ./advice { Advice, advise }
import ./building { Building }
import ./house { Number }
import ./progress { Progress }
import ./sounds { Sound }
import ./street
import ./playback { Playback }
import ./turn { Turn, replay }
import ./words

live saved = storage.slot("progress", Progress {})
pub live progress = @saved.value

pub var house = street.house_at(number_in_address() else @progress.last_house)
var turn = Turn { building: @house.start }
var history = History<Turn>.new()
var motion = Playback(@house.start)

// The player asked for something that changed nothing, and the answer shows until the next change.
type Question = hint | refused(at: Int)
var question: Question? = none

// The parcel that the pointer or the keyboard's focus is on.
var aimed: Int? = none

pub live building = @turn.building
pub live transfers = @turn.route.size
pub live pose = @motion.pose()
pub live is_moving = @motion.is_moving()
pub live best = @progress.visit(@house.number).best
pub live can_undo = @history.can_undo()
pub live can_redo = @history.can_redo()

// The cheering waits until the picture has caught up.
pub live is_won = @building.is_solved() and not @is_moving

// What the transfer that's aimed at would lead to.
pub live foreseen: Building? = if @aimed is some(at) and not @is_moving and not @is_won {
  @turn.after(at)?.building
} else {
  none
}

// Finding advice takes a search, so it isn't done unless it may be shown.
live advice: Advice? = if @question == :hint or @progress.warns_of_dead_ends {
  advise(@house.start, @turn)
} else {
  none
}

pub live hinted: Int? = if @question == :hint and @advice is some(:transfer(at, _)) {
  at
} else {
  none
}

pub live steps_back: Int? = if not @is_moving and @advice is some(:back_up(count)) {
  count
} else {
  none
}

pub live news: List<Text> = match (@question, @advice) {
  (some(:refused(at)), _) => [words.why_refused(@building, at)]
  (some(:hint), some(:transfer(at, left))) => words.hint(@building.parcels[at], left)
  else => words.report(@turn)
}

fn number_in_address() -> Number? { Number.of(try (try router.query("house")).to_int()) }

// The address says which house is open, so that a link can be shared and Back works.
task follow_address {
  restart on router.url

  number = number_in_address() else {
    router.replace("?house={@house.number}")
    return
  }

  enter(number)
}

// Opens a house where it was left, with its history for Undo.
fn enter(number: Number) {
  if number != @house.number { @house = street.house_at(number) }
  var turns = replay(@house.start, @progress.visit(number).route)
  @turn = turns.pop() else panic("a replay has its first turn")
  @history.clear()
  for earlier in turns { @history.record(earlier) }
  @motion = Playback(@building)
  @question = none
  @aimed = none
  @saved.change(it => it.last_house = number)
}

pub action transfer(at: Int) {
  skip if running for at

  if @building.is_solved() { return }
  next = @turn.after(at) else {
    @question = :refused(at)
    sound(:refusal)
    return
  }

  @motion.add_transfer(@building, next.building, next.pulls)
  @history.record(@turn)
  @turn = next
  note_change()
  sound(if @building.parcels[at].is_delivered() { :delivery } else { :lift })

  // The second half of a double click would take the parcel straight out again.
  await sleep(350ms)
}

pub fn undo() {
  if @history.undo(edit @turn) { show_jump() }
}

pub fn back_up() {
  for _ in 0..(@steps_back else 0) { undo() }
}

pub fn aim(at: Int?) { @aimed = at }

pub fn ask_for_hint() { @question = :hint }

pub fn set_warnings(is_on: Bool) { @saved.change(it => it.warns_of_dead_ends = is_on) }

pub fn redo() {
  if @history.redo(edit @turn) { show_jump() }
}

// This is a step in the history too, so Undo brings back what was abandoned.
pub fn start_over() {
  if @transfers == 0 { return }
  @history.record(@turn)
  @turn = Turn { building: @house.start }
  show_jump()
}

pub fn toggle_sound() { @saved.change(it => it.has_sound = not it.has_sound) }

fn sound(which: Sound) {
  if @progress.has_sound { sounds.play(which) }
}

fn show_jump() {
  @motion.rewind_to(@building)
  note_change()
}

fn note_change() {
  @question = none
  @aimed = none
  (number, now) = (@house.number, copy @turn)
  @saved.change(it => it.record(number, now))
}

task animate {
  run while @is_moving

  is_instant = Window.matches_media("(prefers-reduced-motion: reduce)")
  var last_frame = await Window.next_frame()
  loop {
    now = await Window.next_frame()
    ended = @motion.advance(if is_instant { 10_000.0 } else { now - last_frame })
    if @is_won { sound(:win) } else if ended == :pull { sound(:stop) }
    last_frame = now
  }
}
