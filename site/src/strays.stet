// A press belongs to the house where it began. If another house has opened since, what's left of
// the press is a stray, and is dropped here before any control hears of it.
import browser
import ./game
import ./house { Address }
import ./presses { click_of }

// Where the pointer's unfinished press began, and where the one before it did.
var pressed_in: Address? = none
var clicked_in: Address? = none

// Where each key last went down.
var keys = Map<Text, Address>()

pub fn start_dropping() {
  window.on_pointerdown(_ => @pressed_in = game.house.address, capture: true)
  window.on_pointermove(
    move => if move.buttons != 0 { drop_if_stray(move, @pressed_in) },
    capture: true,
  )

  // A finger sends this as it lifts, to whatever is under it then, which would take the focus.
  window.on_mousedown(down => drop_if_stray(down, @pressed_in), capture: true)
  window.on_click(click => hear_click(click), capture: true)
  window.on_keydown(key => hear_key(key), capture: true)

  // Space clicks its button as it comes up.
  window.on_keyup(key => drop_if_stray(key, @keys.get(key.code)), capture: true)
}

// A long touch is ended by a timer, and has no event to drop. So it does its waiting here.
pub fn is_stray_after(time: Duration) -> Bool {
  began_in = game.house.address
  await sleep(time)
  is_stray(began_in)
}

fn hear_click(event: MouseEvent) {
  click = click_of(event.detail)
  if click == :by_key { return }
  drop_if_stray(event, @pressed_in)
  if click == :second { drop_if_stray(event, @clicked_in) }
  @clicked_in = @pressed_in.take()
}

fn hear_key(key: KeyboardEvent) {
  if not key.repeat { @keys[key.code] = game.house.address }

  // With Alt or Meta it's one of the browser's own, such as Back, which goes on while it's held.
  if not key.alt_key and not key.meta_key { drop_if_stray(key, @keys.get(key.code)) }
}

fn is_stray(began_in: Address?) -> Bool { began_in is not none and began_in != game.house.address }

fn drop_if_stray(event: Event, began_in: Address?) {
  if not is_stray(began_in) { return }
  event.prevent_default()
  event.stop_propagation()
}
