// What counts as one press, for every control: a click, a held key and a long touch.
//
// Three more rules are kept before a press gets here. strays.stet drops one that began in another
// house. And Stet itself makes a held Enter or Space one click, and drops the rest of a double
// click for half a second if its first half put another control in that place
// (`stet doc PAGES.unasked`).
import browser
import widgets/menus
import ./coach
import ./commands { Order }
import ./game { Target }
import ./strays

// Enter, Space and a screen reader click too. Any other click is one of a series, and the browser
// counts them, at whatever speed the system allows for a double click.
pub type Click = by_key | first | second | later

pub table click_of(click_count: Int) -> Click {
  0    => :by_key
  1    => :first
  2    => :second
  else => :later
}

// The controls where one click too many would do harm. The others take every click, so a double
// click on Undo takes back two transfers.
pub type Control = pick(Target) | deliver | back_up

type Verdict = counts | counts_unless_double_tap | is_ignored

table judge(control: Control, click: Click) -> Verdict {
  _        | :by_key => :counts
  // It would take a parcel straight out again, or deliver those that the first had left waiting.
  _        | :second => :is_ignored
  // Back up can appear under the pointer in the middle of a series, so it takes only a new one.
  :back_up | :first  => :counts
  :back_up | :later  => :is_ignored
  _        | _       => :counts_unless_double_tap
}

pub fn hear_click(control: Control, click: Click) {
  match judge(control, click) {
    :counts => carry_out(control)
    :counts_unless_double_tap if control is :pick(_) and @is_long_touch => @is_long_touch = false
    :counts_unless_double_tap => carry_out_once(control, whole(control))
    :is_ignored => {}
  }
}

fn carry_out(control: Control) {
  match control {
    :pick(target) => game.pick(target)
    :deliver => game.deliver()
    :back_up => coach.back_up()
  }
}

const double_tap_time = 350ms

// A browser may count each tap of a double tap as a first click, so those are told apart by time.
action carry_out_once(control: Control, tapped: Control) {
  skip if running for tapped

  carry_out(control)

  // Opening a menu isn't a transfer, so the choice may follow at once.
  if game.choosing is none { await sleep(double_tap_time) }
}

// To a double tap, a parcel and its transfers are all one control. Another parcel isn't.
fn whole(control: Control) -> Control {
  if control is :pick(target) { :pick(:parcel(target.at())) } else { control }
}

// A win moves the controls, so the second half of a double click on Deliver can land on a link or a
// switch. The panel passes every click here.
pub fn cancel_rest_of_delivery(event: PointerEvent) {
  if click_of(event.click_count) == :second and game.latest_change is :delivered(_) {
    event.prevent_default()
  }
}

// A key that's held down would go on making transfers, and run up the count. The others, such as
// Undo's, do repeat.
pub fn key_counts(key: KeyEvent, order: Order) -> Bool {
  not (key.repeat and order is :transfer(_) | :deliver)
}

// A long touch on a parcel, or on one of its transfers, shows the forecast.
const long_touch_time = 400ms

// The latest press on a parcel was a long touch, so the click that ends it is no transfer.
var is_long_touch = false

pub fn start_listening() {
  strays.start_dropping()
  window.on_pointerup(_ => wait_for_long_touch.stop())
  window.on_pointercancel(_ => wait_for_long_touch.stop())
}

fn hear_pointer_down(target: Target, event: PointerEvent) {
  @is_long_touch = false
  if event.touch { wait_for_long_touch(target) }
}

action wait_for_long_touch(target: Target) {
  restart if running

  is_stray = await strays.is_stray_after(long_touch_time)
  @is_long_touch = true
  if not is_stray { game.ask_for_forecast(target) }
}

// A long touch would otherwise open the browser's own menu.
fn keep_browser_menu_shut(event: PointerEvent) {
  if @is_long_touch or wait_for_long_touch.running { event.prevent_default() }
}

// A target is picked by a button in the list, a shape in the picture or an item in the menu. Only
// these three take a long touch.
pub view PickButton(target: Target, children: view(), ...button) {
  <button
    on.click={hear_click(:pick(target), click_of(event.click_count))}
    on.pointerdown={hear_pointer_down(target, event)}
    on.contextmenu={keep_browser_menu_shut(event)}
    ...
  >
    children()
  </button>
}

pub view PickShape(target: Target, children: view(), ...g) {
  <g
    role="presentation"
    on.click={hear_click(:pick(target), click_of(event.click_count))}
    on.pointerdown={hear_pointer_down(target, event)}
    on.contextmenu={keep_browser_menu_shut(event)}
    ...
  >
    children()
  </g>
}

pub view PickItem(target: Target, children: view(), ...menus.MenuItem) {
  <menus.MenuItem
    // An item isn't told a click's count. Its first click closes the menu, so it has no second.
    on.click={hear_click(:pick(target), if value == :key { :by_key } else { :first })}
    on.pointerdown={hear_pointer_down(target, event)}
    on.contextmenu={keep_browser_menu_shut(event)}
    ...
  >
    children()
  </menus.MenuItem>
}
