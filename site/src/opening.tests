// Helpers that open the page, and save games for it to find. A test of a damaged or an older save
// writes its text out instead.
import json
import test_tabs { BrowserTab, open_blank_tab }
import ./house { Address }
import ./move { Move }
import ./progress { Progress, Visit }
import ./search
import ./street

// A tab with no page yet, whose sound is off.
pub fn silent_tab(has_touch: Bool = false) -> BrowserTab {
  tab = open_blank_tab()
  if has_touch { tab.add_touch_screen() }

  // An earlier tab of the same test may have a game to keep.
  if tab.stored(:local, "progress") is none { save(tab, []) }
  tab
}

// Few frames a second make a test quick. One that acts in the middle of a move should ask for 60.
pub fn open_silent(address: Str, has_touch: Bool = false, frame_rate: Int = 4) -> BrowserTab {
  tab = silent_tab(has_touch: has_touch)
  tab.visit(address)
  tab.set_frame_rate(frame_rate)
  tab
}

// Replaces all that's saved with these scores and games, and with the sound off.
pub fn save(tab: BrowserTab, visits: [(Address, Visit)]) {
  var saved = Progress { has_sound: false }
  for (address, visit) in visits {
    match address {
      :street(number) => saved.visits[number] = visit
      :lane(number) => saved.lane_visits[number] = visit
    }
  }

  tab.store(:local, "progress", json.encode(saved))
}

// Opens a house with a saved game, which is given as the codes of its moves.
pub fn resume(tab: BrowserTab, address: Address, route: [Int]) {
  save(tab, [(address, Visit { route })])
  tab.visit("/{address.link()}")
}

// Opens a house where one more transfer wins in par, and says which.
pub fn open_almost_won(address: Address) -> (BrowserTab, Move) {
  win = search.shortest_route(street.house_at(address).start) else panic("it has a win")
  tab = silent_tab()
  resume(tab, address, win[..win.size - 1].map(move => move.code()))
  (tab, win[win.size - 1])
}

// Opens lane 1, where the bread is at Green 3, and both baskets are level with it.
pub fn bread_at_shared_window(has_touch: Bool = false) -> BrowserTab {
  tab = silent_tab(has_touch: has_touch)
  resume(tab, :lane(1), [0, -1])
  tab
}
