import test_tabs { css, open_tab, role, wait }
import ./opening { resume, silent_tab }
import ./playing { follow_hints, play }
import ./reading { basket_floors, news, places, score }

with test_tabs

test "the list and the count follow a parcel from its window to its home" {
  tab = open_tab("/")
  expect score(tab) == ["0", "2"]
  expect tab.texts(css(".about b")) == ["Bread, 2 lb"]
  expect places(tab) == ["On floor 5, wanted on floor 1"]
  tab.click("Load the bread")
  wait(3s)
  expect places(tab) == ["In Green, wanted on floor 1"]
  expect news(tab) == [
    "Bread loaded into Green.",
    "Green (5 lb) lifts Red (2 lb) by 1 floor.",
    "Green (5 lb) lifts Blue (2 lb) by 1 floor.",
    "Green (5 lb) lifts Yellow (3 lb) by 1 floor.",
    "Green (5 lb) lifts Violet (3 lb) by 1 floor.",
  ]
  tab.click("Unload the bread")
  expect places(tab) == ["Delivered to floor 1"]
  expect score(tab) == ["2", "2", "2"]
}

test "Undo and Redo move the baskets and the count, even in the middle of a move" {
  tab = open_tab("/")
  expect tab.is_disabled("Undo") and tab.is_disabled("Redo") and tab.is_disabled("Restart")
  tab.click("Load the bread")
  wait(600ms)
  tab.click("Undo")
  wait(1s)
  expect basket_floors(tab) == [4.0, 3.0, 5.0, 3.0, 2.0] and score(tab)[0] == "0"
  tab.click("Redo")
  wait(1s)
  expect basket_floors(tab) == [5.0, 4.0, 1.0, 4.0, 3.0] and score(tab)[0] == "1"
}

test "Restart can be undone" {
  tab = open_tab("/")
  tab.click("Load the bread")
  tab.click("Restart")
  wait(1s)
  expect basket_floors(tab) == [4.0, 3.0, 5.0, 3.0, 2.0] and score(tab)[0] == "0"
  tab.click("Undo")
  expect tab.is_visible("Unload the bread") and score(tab)[0] == "1"
}

test "the win is shown once the picture has caught up, and the parcels then stay put" {
  tab = open_tab("/")
  tab.click("Load the bread")
  wait(400ms)
  tab.click("Unload the bread")
  expect not tab.is_visible("All delivered!")
  wait(1s)
  expect tab.is_visible("All delivered!") and tab.is_visible(role(:img, "3 of 3 stars"))
  expect tab.is_visible("2 transfers, and it can't be done in fewer.")
  tab.click(css(".parcel.bread"))
  expect score(tab)[0] == "2" and tab.is_visible("All delivered!")
}

test "a hint points at one parcel, until something changes" {
  tab = open_tab("/?house=2")
  tab.click("Hint")
  expect news(tab) == ["Load the keys.", "You can finish in 3 more transfers."]
  expect tab.count(css(".pointer")) == 1 and tab.count(css(".keys .pointer")) == 1
  expect tab.attribute(css(".hinted"), "aria-label") == "Load the keys"
  play(tab, "keys")
  expect tab.count(css(".pointer")) == 0
}

test "the hints alone solve the hardest house in par" {
  set_time_limit(120s)
  tab = open_tab("/?house=12")
  tab.set_frame_rate(4)
  follow_hints(tab, 20)
  expect tab.is_visible(role(:img, "3 of 3 stars")) and score(tab) == ["20", "20", "20"]
}

test "a dead end is announced, with a way back to the last position that can be won" {
  tab = open_tab("/?house=2")
  play(tab, "keys keys")
  expect tab.count(css(".dead-end")) == 0
  play(tab, "brick brick")
  tab.click("Back up 2")
  wait(1s)
  expect tab.count(css(".dead-end")) == 0 and score(tab)[0] == "2"
}

test "Back up goes all the way, from more than a thousand transfers into a dead end" {
  tab = silent_tab()
  resume(tab, :street(4), [0, 0, 2] + List.filled(1100, 1))
  tab.click("Back up 1101")
  wait(1s)
  expect tab.count(css(".dead-end")) == 0 and score(tab)[0] == "2"
}

test "with the warnings off, only a hint tells of a dead end" {
  tab = open_tab("/?house=2")
  tab.click("Warn me at dead ends")
  tab.reload()
  play(tab, "brick")
  expect tab.count(css(".dead-end")) == 0
  tab.click("Hint")
  expect tab.is_visible("Back up 1")
}

test "on a phone, the biggest house and its buttons fit the screen together" {
  tab = open_tab("/?house=12")
  tab.resize(375, 760)
  expect not tab.overflows_horizontally(css("html"))
  box = tab.bounding_box("Hint")
  expect box.y + box.height <= 760.0
}

test "a phone's list says where each parcel is wanted" {
  (address, wanted) = each(
    ("/?house=12", "to floor 4, to floor 2, to floor 3, to floor 2, to floor 2, a weight"),
    ("/?lane=8", "to Red 1, to Blue 3, to Violet 3, a weight"),
  )

  tab = open_tab(address)
  expect not tab.is_visible(css(".wanted", text: "a weight"))
  tab.resize(each(320, 375), 760)
  expect tab.is_visible(css(".wanted", text: "a weight"))
  expect tab.texts(css(".wanted")).join(", ") == wanted
  expect tab.bounding_boxes(css(".wanted")).all(box => box.width > 20.0 and box.height > 10.0)
  expect not tab.overflows_horizontally(css("html"))
  box = tab.bounding_box("Hint")
  expect box.y + box.height <= 760.0
}
