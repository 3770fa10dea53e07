// Tells what a press means. A double click counts once at most, and a long touch makes no transfer.
import ./game { Target }

const double_tap_time = 350ms

// The latest press was a finger that stayed down to see a forecast.
var is_held = false

pub fn press(target: Target, is_touch: Bool) {
  @is_held = false
  if is_touch { hold(target) }
}

pub fn release() { hold.stop() }

action hold(target: Target) {
  restart if running

  address = game.house.address
  await sleep(400ms)
  @is_held = true
  if game.house.address == address { game.ask_for_forecast(target) }
}

// A long touch would otherwise open the browser's own menu.
pub fn is_touching() -> Bool { @is_held or hold.running }

pub fn click(target: Target, click_count: Int) {
  match click_count {
    // Enter and Space click a button too, and every one of those is meant.
    0 => game.pick(target)
    // The second half of a double click would take the parcel straight out again.
    2 => {}
    _ if @is_held => @is_held = false
    else => pick_once(target.at(), target)
  }
}

action pick_once(at: Int, target: Target) {
  skip if running for at

  game.pick(target)

  // A browser may count each tap of a double tap as a first click. But opening a menu isn't a
  // transfer, so the choice may follow at once.
  if game.choosing is none { await sleep(double_tap_time) }
}

// The second half of a double click would deliver the parcels that the first had left waiting.
pub fn click_deliver(click_count: Int) {
  match click_count {
    0 => game.deliver()
    2 => {}
    else => deliver_once()
  }
}

action deliver_once() {
  skip if running

  game.deliver()
  await sleep(double_tap_time)
}
