import test_tabs { css, open_tab, role, wait }
import ./opening { open_almost_won }
import ./playing { follow_hints, play }
import ./reading { basket_floors, news, places, score }

with test_tabs

test "the list and the count follow a parcel from its window to its home" {
  tab = open_tab("/")
  expect score(tab) == ["0", "2"]
  expect tab.texts(css(".about b")) == ["Bread, 2 lb"]
  expect places(tab) == ["On floor 5, wanted on floor 1"]
  tab.click("Load the bread")
  wait(3s)
  expect places(tab) == ["In Green, wanted on floor 1"]
  expect news(tab) == [
    "Bread loaded into Green.",
    "Green (5 lb) lifts Red (2 lb) by 1 floor.",
    "Green (5 lb) lifts Blue (2 lb) by 1 floor.",
    "Green (5 lb) lifts Yellow (3 lb) by 1 floor.",
    "Green (5 lb) lifts Violet (3 lb) by 1 floor.",
  ]
  tab.click("Unload the bread")
  expect places(tab) == ["Delivered to floor 1"]
  expect score(tab) == ["2", "2", "2"]
}

test "Undo and Redo move the baskets and the count, even in the middle of a move" {
  tab = open_tab("/")
  expect tab.is_disabled("Undo") and tab.is_disabled("Redo") and tab.is_disabled("Restart")
  tab.click("Load the bread")
  wait(600ms)
  tab.click("Undo")
  wait(1s)
  expect basket_floors(tab) == [4.0, 3.0, 5.0, 3.0, 2.0] and score(tab)[0] == "0"
  tab.click("Redo")
  wait(1s)
  expect basket_floors(tab) == [5.0, 4.0, 1.0, 4.0, 3.0] and score(tab)[0] == "1"
}

test "Restart can be undone" {
  tab = open_tab("/")
  tab.click("Load the bread")
  tab.click("Restart")
  wait(1s)
  expect basket_floors(tab) == [4.0, 3.0, 5.0, 3.0, 2.0] and score(tab)[0] == "0"
  tab.click("Undo")
  expect tab.is_visible("Unload the bread") and score(tab)[0] == "1"
}

test "the win is shown once the picture has caught up, and the parcels then stay put" {
  tab = open_tab("/")
  tab.click("Load the bread")
  wait(400ms)
  tab.click("Unload the bread")
  expect not tab.is_visible("All delivered!")
  wait(1s)
  expect tab.is_visible("All delivered!") and tab.is_visible(role(:img, "3 of 3 stars"))
  expect tab.is_visible("2 transfers, and it can't be done in fewer.")
  tab.click(css(".parcel.bread"))
  expect score(tab)[0] == "2" and tab.is_visible("All delivered!")
}

test "a win leads to the next house, and Back returns" {
  tab = open_tab("/")
  play(tab, "bread bread")
  tab.click("Next house")
  expect tab.address() == "/?house=2" and tab.texts(css("h2")) == ["No. 2 Locked Out"]
  expect score(tab) == ["0", "3"] and tab.is_disabled("Undo")
  tab.back()
  expect tab.texts(css("h2")) == ["No. 1 Still Warm"] and score(tab) == ["0", "2", "2"]
}

test "Next house goes along the Lane, and after the eighth there's the map" {
  set_time_limit(120s)
  (number, way_on) = each((3, "Next house"), (8, "Back to the map"))
  (tab, winning) = open_almost_won(:lane(number))
  tab.press("{winning.at + 1}")
  wait(5s)
  expect tab.is_focused(way_on) and tab.count(css(".victory .primary")) == 1
  tab.click(way_on)
  expect tab.address() == if number == 3 { "/?lane=4" } else { "/?lane=8" }
  expect tab.is_visible("The Lane") == (number == 8)
}

test "the houses on either side of house 12 offer just the next" {
  (tab, _) = open_almost_won(:street(each(11, 13)))
  tab.press("d")
  wait(3s)
  expect tab.texts(css(".victory a")) == ["Next house"]
}

test "the hints win the street's last house in par, and nothing leads on from it" {
  set_time_limit(120s)
  tab = open_tab("/?house=999999")
  tab.set_frame_rate(4)
  expect tab.texts(css("h2")) == ["No. 999999 Maple Court"]
  follow_hints(tab, 9)
  expect tab.is_visible("All delivered!") and score(tab) == ["9", "9", "9"]
  expect tab.count(css(".victory a, .victory button")) == 0
}
