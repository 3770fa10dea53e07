// The help that a player gets: the forecast, the hint, the warning of a dead end and the news.
import ./advice { Advice, advise }
import ./building { Building }
import ./game { Target }
import ./move { Move }
import ./saved
import ./words

// A forecast that was asked for stays after the finger has lifted.
live previewed: Target? = if game.aimed is none and game.question is some(:forecast(target)) {
  target
} else {
  game.aimed
}

// What the transfer that's aimed at would lead to.
pub live foreseen: Building? = if @previewed is some(target)
    and game.moves_for(target) is [move]
    and not game.is_moving
    and not game.is_won {
  game.turn.after(move)?.building
} else {
  none
}

// Finding advice takes a search, so it isn't done unless it may be shown.
live advice: Advice? = if game.question == :hint or saved.progress.warns_of_dead_ends {
  advise(game.timeline)
} else {
  none
}

pub live hinted: Move? = if game.question == :hint and @advice is some(:transfer(move, _)) {
  move
} else {
  none
}

pub live steps_back: Int? = if not game.is_moving and @advice is some(:back_up(count)) {
  count
} else {
  none
}

pub live why_aboard: List<Text> = if game.latest_change is :delivered(count) {
  words.why_aboard(game.timeline, count)
} else {
  []
}

// A hint in a dead end has no sentence, since the warning answers it.
live answer: List<Text>? = match (game.question, @advice) {
  (some(:refused(at)), _) => [words.why_refused(game.building, at)]
  (some(:forecast(target)), _) => words.preview(game.building, game.moves_for(target))
  (some(:hint), some(:transfer(move, left))) => words.hint(game.building, move, left)
  else => none
}

// An answer takes the place of a report, but word of another tab stays under it.
pub live news: List<Text> = match game.latest_change {
  :ordinary => @answer else words.report(game.turn)
  :delivered(count) => @answer else words.report_press(game.timeline, count)
  :reset_by_other_tab => (@answer else []) + [words.reset_by_other_tab]
}

pub fn back_up() {
  if @steps_back is some(count) { game.back_up(count) }
}
