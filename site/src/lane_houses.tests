import test_tabs { BrowserTab, css, open_tab, role }
import ./model
import ./opening { open_silent }
import ./parcel { Sill }
import ./playing { follow_hints, play, press_buttons }
import ./reading { basket_floors, floor_of, news, offers, places, position, score }
import ./search

test "the houses are numbered in order, and their pars rise" {
  expect houses.map(it => it.address)
    == List.filled_by(house.lane_length, i => house.Address.lane(i + 1))
  expect houses.map(it => it.par) == [4, 8, 9, 11, 13, 15, 18, 22]
}

test "each par is the fewest transfers, by the search and by the plain model" {
  House { start, par, .. } = houses[each(0..8)]
  expect search.shortest_route(start)?.size == par
  expect model.distances(start).get(model.state_of(start)) == par
}

test "none can be won without its shared windows" {
  start = houses[each(0..8)].start
  expect search.shortest_route(Building(start.baskets, start.parcels, start.friction)) is none
}

test "the cheese has to cross two shared windows in house 3, and three in house 8" {
  for (number, crossings) in [(3, 2), (8, 3)] {
    cheese = houses[number - 1].start.parcels[0]
    expect cheese.item == :cheese and cheese.home?.bay == cheese.bay - crossings
  }
}

test "house 4 is won by moving mere weights to other columns, since its one errand can't cross" {
  start = houses[3].start
  expect start.parcels.filter(it => it.home is not none).map(it => it.bay) == [4]
  expect start.shared == [window(:green, 3)]
}

test "a parcel changes columns only at a shared window that's level with its basket" {
  start = houses[each(0..8)].start
  for reached in search.explore(start, _ => false) {
    before = reached.building
    for move in model.any_moves(start) {
      after = before.after(move)?.building else continue
      (was, now) = (before.parcels[move.at], after.parcels[move.at])
      expect after.parcels.map(it => it.item) == start.parcels.map(it => it.item)
      expect every at, other in before.parcels { at == move.at or after.parcels[at] == other }
      if was.bay == now.bay { continue }
      (aboard, ashore) = if was.place == :basket { (was, now) } else { (now, was) }
      beside = Sill { bay: aboard.bay + 1, floor: before.baskets[aboard.bay].floor }
      expect aboard.place == :basket and ashore.is_at(beside) and start.shared.has(beside)
    }
  }
}

fn hint(tab: BrowserTab) -> List<Text> {
  tab.click("Hint")
  news(tab)
}

test "in house 1, the bread changes baskets at Green 3" with test_tabs {
  tab = open_silent("/?lane=1")
  expect basket_floors(tab) == [5.0, 5.0, 1.0, 2.0, 4.0] and offers(tab) == ["Load"]
  play(tab, "bread")
  expect basket_floors(tab) == [5.0, 3.0, 3.0, 2.0, 4.0]
  expect offers(tab) == ["At Yellow 3", "At Green 3"]
  expect hint(tab) == ["Unload the bread at Green 3.", "You can finish in 3 more transfers."]
  expect tab.texts(css("button.hinted")) == ["At Green 3"]
  press_buttons(tab, ["Unload the bread at Green 3"])
  expect basket_floors(tab) == [5.0, 3.0, 3.0, 2.0, 4.0]
  expect offers(tab) == ["Into Yellow", "Into Green"]
  press_buttons(tab, ["Load the bread into Green"])
  expect tab.texts(css(".pounds")) == ["2 lb", "4 lb", "6 lb", "4 lb", "1 lb"]
  expect basket_floors(tab) == [5.0, 5.0, 1.0, 2.0, 4.0] and offers(tab) == ["Unload"]
  play(tab, "bread")
  expect tab.is_visible(role(:img, "3 of 3 stars")) and score(tab) == ["4", "4", "4"]
}

test "the wrong window costs a star there, and nothing in the street's house 1" with test_tabs {
  tab = open_silent("/?lane=1")
  street = `"visits":[[1,{"best":4,"route":[0]}]]`
  tab.store(:local, "progress", `{STREET,"has_sound":false}`.replace("STREET", street))
  press_buttons(tab, ["Load the bread", "Unload the bread at Yellow 3"])
  expect hint(tab) == ["Load the bread into Yellow.", "You can finish in 4 more transfers."]
  press_buttons(tab, [
    "Load the bread",
    "Unload the bread at Green 3",
    "Load the bread into Green",
    "Unload the bread",
  ])

  expect tab.is_visible(role(:img, "2 of 3 stars")) and score(tab) == ["6", "4", "6"]
  tab.click("Houses")
  expect tab.texts(css(".total")) == ["1 of 36 stars", "2 of 24 stars"]
  expect (tab.stored(:local, "progress") else "").contains(street)
  tab.visit("/?house=1")
  expect score(tab) == ["1", "2", "4"]
}

test "in house 2, loading the dog first is a dead end" with test_tabs {
  tab = open_silent("/?lane=2")
  play(tab, "dog keys")
  expect basket_floors(tab) == [5.0, 5.0, 4.0, 3.0, 3.0] and tab.is_visible("Back up 1")
  expect news(tab) == ["Violet is on floor 3, so it can't reach the keys."]
}

fn both_at_violet_3() -> BrowserTab {
  tab = open_silent("/?lane=2")
  play(tab, "keys dog")
  press_buttons(tab, ["Unload the dog at Violet 3", "Unload the keys"])
  tab
}

test "the dog and the keys meet at Violet 3, and then swap baskets" with test_tabs {
  tab = both_at_violet_3()
  expect basket_floors(tab) == [5.0, 5.0, 4.0, 3.0, 3.0]
  expect offers(tab) == ["Into Blue", "Into Violet", "Into Blue", "Into Violet"]
  expect floor_of(tab, ".parcel.keys") == 3.0 and tab.count(css(".happy")) == 0
  expect hint(tab) == ["Load the keys into Blue.", "You can finish in 4 more transfers."]
  press_buttons(tab, [
    "Load the keys into Blue",
    "Unload the keys at Blue 3",
    "Load the dog into Violet",
  ])

  expect basket_floors(tab) == [5.0, 5.0, 4.0, 5.0, 1.0]
  play(tab, "dog")
  expect tab.is_visible(role(:img, "3 of 3 stars")) and score(tab) == ["8", "8", "8"]
}

test "a reload, a second tab, Undo and Redo keep the way that the dog went" with test_tabs {
  set_time_limit(120s)
  first = both_at_violet_3()
  watching = open_silent("/?lane=2")
  press_buttons(first, ["Load the dog into Violet"])
  expect basket_floors(first) == [5.0, 5.0, 4.0, 5.0, 1.0] and first.is_visible("Back up 1")
  play(first, "keys")
  expect news(first)
    == ["Blue is on floor 5 and Violet is on floor 1, so neither can reach the keys."]

  first.reload()
  for tab in [first, watching, open_silent("/?lane=2")] {
    expect score(tab) == ["5", "8"] and tab.texts(css(".tint-violet .pounds")) == ["10 lb"]
  }

  tab = [first, watching][each(0, 1)]
  tab.click("Undo")
  expect places(tab)[0] == "At Violet 3, wanted at Violet 1"
  tab.click("Redo")
  expect places(tab)[0] == "In Violet, wanted at Violet 1"
}

test "the hints alone solve the Lane's hardest house in par" with test_tabs {
  set_time_limit(120s)
  tab = open_silent("/?lane=8")
  follow_hints(tab, 22)
  expect tab.is_visible(role(:img, "3 of 3 stars")) and score(tab) == ["22", "22", "22"]
}

test "in the street, Red isn't offered the window of Yellow's beside it" with test_tabs {
  tab = open_tab("/?house=12")
  play(tab, "keys")
  expect offers(tab)[0] == "Unload" and offers(tab).size == 6 and score(tab) == ["1", "20"]
}

test "a shared window is drawn in its place, in both baskets' colors" with test_tabs {
  tab = open_silent("/?lane=2")

  // Violet's windows are centered at x = 784, and Blue's at 612.
  expect tab.count(css(".shared-window")) == 1 and position(tab, ".shared-window").0 == 784.0
  expect floor_of(tab, ".shared-window") == 3.0
  expect tab.attribute(css(".shared-window .tint-blue"), "transform") == "scale(-1 1)"
  expect tab.attribute(css(".shared-window .tint-violet"), "transform") == "scale(1 1)"
  expect position(tab, ".wants-keys").0 == 612.0 and position(tab, ".wants-dog").0 == 784.0
  tab.press("?")
  expect tab.is_visible("In the Lane, some windows are shared.")
  expect open_silent("/?lane=8").count(css(".shared-window")) == 3
  expect open_tab("/?house=12").count(css(".shared-window")) == 0
}
