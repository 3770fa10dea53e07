// The game that's being played, and the things that a player can do to it.
import router
import ./delivery
import ./house { Address, LaneNumber, Number }
import ./move { Index, Move }
import ./playback { Playback }
import ./saved
import ./sounds
import ./street
import ./timeline { Timeline }

pub var house = street.house_at(asked_address() else saved.progress.last_address())
live saved_route = saved.progress.visit(@house.address).moves()
pub var timeline = Timeline.resume(@house.start, @saved_route)
var motion = Playback(@timeline.turn().building)

// The player asked for something that changed nothing, and the answer shows until the next change.
pub type Question = hint | refused(at: Int) | forecast(Target)
pub var question: Question? = none

// What a player can pick: a parcel, or one of its transfers when it has two.
pub type Target = parcel(at: Index) | way(Move)

pub fn Target.at(self) -> Index {
  match self {
    :parcel(at) => at
    :way(move) => move.at
  }
}

// What the pointer or the keyboard's focus is on.
pub var aimed: Target? = none

// A parcel with two transfers has been picked, and its menu is open.
pub var choosing: Index? = none

// What brought the game to where it is. A change is `ordinary` if the turn that it led to says all
// that there is to tell, as after one transfer or Undo.
pub type Change = ordinary | delivered(transfers: Int) | reset_by_other_tab
pub var latest_change = Change.ordinary

pub live turn = @timeline.turn()
pub live building = @turn.building
pub live transfers = @turn.route.size
pub live pose = @motion.pose()
pub live is_moving = @motion.is_moving()
pub live best = saved.progress.visit(@house.address).best
pub live can_undo = @timeline.can_undo()
pub live can_redo = @timeline.can_redo()
live deliveries = delivery.press(@building)
pub live can_deliver = not @deliveries.is_empty()

// The cheering waits until the picture has caught up.
pub live is_won = @building.is_solved() and not @is_moving

fn queried(name: Str) -> Int? { (try router.query(name)).to_int() }

// If there's a good number for both, the street's wins.
fn asked_address() -> Address? {
  if queried("house") is some(asked) and Number.of(asked) is some(number) { return :street(number) }
  :lane(try LaneNumber.of(try queried("lane")))
}

// The address says which house is open, so that a link can be shared and Back works.
task follow_address {
  restart on router.url

  address = asked_address() else {
    router.replace(@house.address.link())
    return
  }

  if address != @house.address { enter(address) }
  saved.note_visit(address)
}

// Opens a house where it was left, with its history for Undo.
fn enter(address: Address) {
  @house = street.house_at(address)
  @timeline = Timeline.resume(@house.start, @saved_route)
  @motion = Playback(@building)
  note_change(:ordinary)
}

// A house has one saved game, so a tab that fell behind another would save its own over it.
task follow_other_tabs {
  restart on @saved_route

  if @saved_route == @turn.unfinished_route() { return }
  was_at_start = @transfers == 0
  @timeline.catch_up(@saved_route)
  @motion.rewind_to(@building)
  note_change(if @transfers == 0 and not was_at_start { :reset_by_other_tab } else { :ordinary })
}

// The transfers that picking this could mean.
pub fn moves_for(target: Target) -> List<Move> {
  match target {
    :parcel(at) => @building.moves_of(at)
    :way(move) => @building.moves_of(move.at).filter(other => other == move)
  }
}

pub fn pick(target: Target) {
  if @building.is_solved() { return }
  match moves_for(target) {
    [] => {
      @question = :refused(target.at())
      sounds.play(:refusal)
    }
    [move] => transfer(move)
    else => @choosing = target.at()
  }
}

pub fn stop_choosing() {
  @choosing = none
  @aimed = none
}

fn transfer(move: Move) {
  carry_out(move)
  save_change(:ordinary)
  sounds.play(if @building.parcels[move.at].is_delivered() { :delivery } else { :lift })
}

pub fn deliver() {
  moves = copy @deliveries
  if moves.is_empty() { return }
  for move in moves { carry_out(move) }
  save_change(:delivered(moves.size))
  sounds.play(:delivery)
}

fn carry_out(move: Move) {
  before = copy @building
  if not @timeline.transfer(move) { panic("a move that was listed was refused") }
  @motion.add_transfer(before, @building, @turn.pulls)
}

pub fn undo() {
  if @timeline.undo() { show_jump() }
}

pub fn redo() {
  if @timeline.redo() { show_jump() }
}

pub fn start_over() {
  if @timeline.start_over() { show_jump() }
}

pub fn back_up(count: Int) {
  @timeline.back_up(count)
  show_jump()
}

pub fn aim(target: Target?) { @aimed = target }

pub fn ask_for_hint() { @question = :hint }

pub fn ask_for_forecast(target: Target) {
  if @building.is_solved() { return }
  @aimed = none
  @question = if moves_for(target).is_empty() { :refused(target.at()) } else { :forecast(target) }
}

fn show_jump() {
  @motion.rewind_to(@building)
  save_change(:ordinary)
}

// Only what's played in this tab is saved. Any other change came from what was saved already.
fn save_change(change: Change) {
  note_change(change)
  saved.record(@house.address, @turn)
}

// The question and the menu were about the position before, so they go.
fn note_change(change: Change) {
  @latest_change = change
  @question = none
  stop_choosing()
}

task animate {
  run while @is_moving

  is_instant = Window.matches_media("(prefers-reduced-motion: reduce)")
  var last_frame = await Window.next_frame()
  loop {
    now = await Window.next_frame()
    ended = @motion.advance(if is_instant { 10_000.0 } else { now - last_frame })
    if @is_won { sounds.play(:win) } else if ended == :pull { sounds.play(:stop) }
    last_frame = now
  }
}
