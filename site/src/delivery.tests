import test_tabs { css, open_tab, role, wait }
import ./house_parts { basket }
import ./lane_houses
import ./model
import ./opening { open_silent }
import ./parcel { Parcel, Sill }
import ./playing { open_after, play, played, press_buttons, press_keys, street_party }
import ./reading { basket_floors, floor_of, news, places, score }
import ./street
import ./timeline { Timeline }

test "a press delivers in the order of the list, and not of loading" {
  expect press(played(:street(7), []).building) == []
  expect press(played(:street(7), [1, 0]).building) == [Move { at: 0 }, Move { at: 1 }]
}

test "a parcel that's carried away before its turn stays aboard" {
  // The brick, the fish and the dog are loaded.
  building = played(:street(11), [5, 1, 0]).building
  expect handover(building, 1) == Move { at: 1 } and press(building) == [Move { at: 0 }]
}

// No house in the Lane has a neighbor who's delivered to from the left, so this one is made up.
test "a neighbor at a shared window is delivered to from the basket on its left" {
  home = Sill { bay: 1, floor: 3 }
  is_shared = each(true, false)
  var building = Building(
    [basket(2, 3, (1, 5)), basket(2, 5, (1, 5))],
    [Parcel { item: :keys, bay: 0, place: :window(3), home }],
    1,
    shared: if is_shared { [home] } else { [] },
  )

  _ = building.transfer(Move { at: 0 })
  expect press(building) == if is_shared { [Move { at: 0, crosses: true }] } else { [] }
}

fn expect_model_to_agree(start: Building) {
  for state, route in model.routes(start, ends_at_wins: true) {
    expect press(Timeline.resume(start, route).turn().building) == model.pressed(start, state)
  }
}

test "at every position of houses 1 to 16, a press is what the plain model makes of it" {
  set_time_limit(120s)
  expect_model_to_agree(street.house_at(:street(each(1..=16))).start)
}

test "so it is at every position in the Lane" {
  set_time_limit(120s)
  expect_model_to_agree(lane_houses.houses[each(0..8)].start)
}

test "in house 1, D does nothing until the bread is waiting, and then wins" with test_tabs {
  tab = open_silent("/")
  expect tab.is_disabled("Deliver")
  tab.press("d")
  expect score(tab) == ["0", "2"]
  play(tab, "bread")
  expect not tab.is_disabled("Deliver")
  tab.press("d")
  wait(3s)
  expect tab.is_visible(role(:img, "3 of 3 stars")) and score(tab) == ["2", "2", "2"]
  expect tab.is_disabled("Deliver")
}

test "with nothing waiting, D leaves a hint and Redo alone" with test_tabs {
  tab = open_after("/?house=2", "1 z h")
  before = tab.screen()
  tab.press("d")
  expect tab.screen() == before and tab.count(css(".hinted")) == 1 and not tab.is_disabled("Redo")
}

test "in house 7, one press is two transfers, here and in other tabs" with test_tabs {
  set_time_limit(120s)
  (watching, tab) = (open_silent("/?house=7"), open_after("/?house=7", "1 2"))
  expect basket_floors(tab) == [1.0, 2.0, 6.0, 4.0, 4.0]
  press_buttons(tab, ["Deliver"])
  for each_tab in [tab, watching, open_silent("/?house=7")] {
    expect places(each_tab)[..2] == ["Delivered to floor 1", "Delivered to floor 2"]
    expect floor_of(each_tab, ".parcel.bread") == 1.0 and floor_of(each_tab, ".parcel.melon") == 2.0
    expect basket_floors(each_tab) == [1.0, 2.0, 6.0, 4.0, 4.0] and score(each_tab) == ["4", "10"]
    expect each_tab.is_disabled("Deliver")
  }

  expect news(tab)[0] == "Bread delivered to floor 1. Melon delivered to floor 2."
  expect news(tab).size == 2 and news(tab)[1].starts_with("Nothing moves")
  tab.press("h")
  expect tab.is_visible("You can finish in 6 more transfers.")
}

test "pressed in two tabs at once, it delivers each parcel once" with test_tabs {
  set_time_limit(120s)
  tabs = [open_after("/?house=7", "1 2"), open_silent("/?house=7")]
  for tab in tabs { tab.press("d") }
  wait(1s)
  for tab in tabs { expect score(tab) == ["4", "10"] }
  tabs[each(0, 1)].press("z")
  wait(1s)
  for tab in tabs {
    expect places(tab)[..2] == ["Delivered to floor 1", "In Yellow, wanted on floor 2"]
    expect score(tab) == ["3", "10"]
  }
}

test "Undo and Redo go through a press a transfer at a time, even after a reload" with test_tabs {
  tab = open_after("/?house=7", "1 2 d")
  if each(true, false) { tab.reload() }
  tab.click("Undo")
  expect places(tab)[..2] == ["Delivered to floor 1", "In Yellow, wanted on floor 2"]
  expect score(tab) == ["3", "10"] and news(tab)[0] == "Bread delivered to floor 1."
  tab.click("Redo")
  expect places(tab)[1] == "Delivered to floor 2" and score(tab) == ["4", "10"]
  expect news(tab)[0] == "Melon delivered to floor 2."
}

test "one press wins house 7 in par, and the score is kept" with test_tabs {
  tab = open_after("/?house=7", "1 2 4 5 3 4 5")
  expect basket_floors(tab) == [1.0, 2.0, 5.0, 6.0, 3.0]
  press_buttons(tab, ["Deliver"])
  expect tab.is_visible(role(:img, "3 of 3 stars")) and score(tab) == ["10", "10", "10"]
  expect news(tab) == [
    "Bread delivered to floor 1. Melon delivered to floor 2. Cheese delivered to floor 3.",
    "That's everything.",
  ]

  tab.reload()
  expect score(tab) == ["0", "10", "10"]
}

test "in house 12, the keys come to be waiting, and stay until the next press" with test_tabs {
  tab = open_after("/?house=12", street_party)
  expect basket_floors(tab) == [6.0, 3.0, 3.0, 2.0, 6.0]
  tab.double_click("Deliver")
  wait(3s)
  expect basket_floors(tab) == [4.0, 2.0, 6.0, 2.0, 6.0] and score(tab) == ["6", "20"]
  expect places(tab) == [
    "In Red, wanted on floor 4",
    "On floor 6, wanted on floor 2",
    "Delivered to floor 3",
    "Delivered to floor 2",
    "On floor 6, wanted on floor 2",
    "In Yellow, just a weight",
  ]

  expect news(tab) == [
    "Dog delivered to floor 3. Cake delivered to floor 2.",
    "Red (6 lb) lifts Green (2 lb) by 2 floors.",
    "Yellow (6 lb) lifts Green (2 lb) by 1 floor.",
  ]

  expect tab.is_visible("Back up 2")
  tab.click("Deliver")
  expect news(tab)[0] == "Keys delivered to floor 4."
  expect places(tab)[0] == "Delivered to floor 4" and score(tab) == ["7", "20"]
}

test "in lane 2, Deliver waits for the right column, and then opens no menu" with test_tabs {
  tab = open_after("/?lane=2", "2 1")
  expect basket_floors(tab) == [5.0, 5.0, 4.0, 3.0, 3.0] and tab.is_disabled("Deliver")
  expect places(tab)[1] == "In Violet, wanted at Blue 3"
  press_buttons(tab, ["Unload the keys", "Load the keys into Blue"])
  tab.press("d")
  expect tab.count(css("[role=menuitem]")) == 0 and score(tab) == ["5", "8"]
  expect places(tab) == ["In Blue, wanted at Violet 1", "Delivered to Blue 3"]
  expect news(tab)[0] == "Keys delivered to Blue 3."
}

test "in house 11, the page says why the fish wasn't delivered with the dog" with test_tabs {
  tab = open_after("/?house=11", "6 2 1 d")
  expect places(tab)[..2] == ["Delivered to floor 1", "In Yellow, wanted on floor 6"]
  expect score(tab) == ["4", "17"] and tab.is_disabled("Deliver")
  expect news(tab)[0] == "Dog delivered to floor 1."
  expect tab.texts(css("[aria-live] p"))
    == ["Yellow moved away before the fish could be delivered."]
}

test "why a parcel stayed aboard outlasts a hint and a refusal, but not Undo and Redo"
    with test_tabs {
  moved_away = "Yellow moved away before the fish could be delivered."
  tab = open_tab("/?house=11")
  press_keys(tab, "6 2 1 d h")
  expect tab.is_visible(moved_away)
  tab.press("3")
  expect tab.is_visible(moved_away)
  expect news(tab) == ["Yellow is on floor 2, so it can't reach the keys."]
  press_keys(tab, "z y")
  wait(1s)
  expect score(tab)[0] == "4" and tab.is_visible("Back up 4") and not tab.is_visible(moved_away)
}

test "in house 16, a press strands the melon, where another order wins in par" with test_tabs {
  set_time_limit(120s)
  tab = open_after("/?house=16", "3 5 4 1 5 2 d")
  expect news(tab)[0].starts_with("Fish delivered") and news(tab)[0].contains("Keys delivered")
  expect tab.has_text(css("[aria-live]"), "moved away before the melon could be delivered.")
  expect score(tab) == ["8", "9"]
  tab.click("Back up 2")
  press_keys(tab, "2 1 3")
  wait(5s)
  expect tab.is_visible(role(:img, "3 of 3 stars")) and score(tab) == ["9", "9", "9"]
}

test "the news of a press outlasts an idle D, but not another tab's move" with test_tabs {
  tab = open_after("/?house=7", "1 2 d d")
  expect news(tab)[0] == "Bread delivered to floor 1. Melon delivered to floor 2."
  open_silent("/?house=7").press("4")
  wait(1s)
  expect news(tab)[0] == "Brick loaded into Green."
}
