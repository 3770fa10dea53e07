// Helpers that play a house, on the page or by the rules alone.
import test_tabs { BrowserTab, css, wait }
import ./house { Address }
import ./move { Move }
import ./opening { open_silent }
import ./street
import ./turn { Turn }

// Where a route leads, which is given as the codes of its moves. Code 0 moves the first parcel, and
// -1 takes that parcel across, by a shared window.
pub fn played(address: Address, route: [Int]) -> Turn {
  var turn = Turn { building: street.house_at(address).start }
  for code in route {
    turn = turn.after(Move.from_code(code)) else panic("the route has a transfer that's refused")
  }

  turn
}

// Clicks each of these parcels in the picture, and waits for the baskets to settle.
pub fn play(tab: BrowserTab, items: Str) {
  for item in items.words() {
    tab.click(css(".parcel.{item}"))
    wait(3s)
  }
}

// Presses each of these buttons, and waits for the baskets to settle.
pub fn press_buttons(tab: BrowserTab, labels: [Str]) {
  for label in labels {
    tab.click(label)
    wait(3s)
  }
}

// Presses each of these keys, and doesn't wait.
pub fn press_keys(tab: BrowserTab, keys: Str) {
  for key in keys.words() { tab.press(key) }
}

// Opens a house with the sound off, presses these keys, and waits for the baskets to settle.
pub fn open_after(address: Str, keys: Str, has_touch: Bool = false) -> BrowserTab {
  tab = open_silent(address, has_touch: has_touch)
  press_keys(tab, keys)
  wait(5s)
  tab
}

// Makes so many transfers as the hints say, and waits for the baskets to settle.
pub fn follow_hints(tab: BrowserTab, transfers: Int) {
  for _ in 0..transfers {
    tab.click("Hint")
    tab.click(css("button.hinted"))
    wait(500ms)
  }

  wait(5s)
}

// The keys that load the geranium, the keys, the dog and the cake in house 12. A press of Deliver
// then leaves the keys waiting, so a second press would show.
pub const street_party = "6 1 3 4"
