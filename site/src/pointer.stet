// Tells which clicks and taps are meant, so that a double click is one transfer at most.
import ./game { Target }

pub fn click(target: Target, click_count: Int) {
  match click_count {
    // Enter and Space click a button too, and every one of those is meant.
    0 => game.pick(target)
    // The second half of a double click would take the parcel straight out again.
    2 => {}
    else => pick_once(target.at(), target)
  }
}

action pick_once(at: Int, target: Target) {
  skip if running for at

  game.pick(target)

  // A browser may count each tap of a double tap as a first click. But opening a menu isn't a
  // transfer, so the choice may follow at once.
  if game.choosing is none { await sleep(350ms) }
}
