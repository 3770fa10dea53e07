import test_tabs { open_tab, wait }
import ./playing { press_keys }
import ./reading { score }

with test_tabs

test "why a parcel stayed aboard outlasts a hint and a refusal, but not Undo and Redo" {
  moved_away = "Yellow moved away before the fish could be delivered."
  tab = open_tab("/?house=11")
  press_keys(tab, "6 2 1 d h")
  expect tab.is_visible(moved_away)
  tab.press("3")
  expect tab.is_visible(moved_away)
  expect reading.news(tab) == ["Yellow is on floor 2, so it can't reach the keys."]
  press_keys(tab, "z y")
  wait(1s)
  expect score(tab)[0] == "4" and tab.is_visible("Back up 4") and not tab.is_visible(moved_away)
}

test "word of another tab stays under a refusal and a hint, until the next transfer" {
  cleared = "This game was won or started over in another tab, and Undo brings it back."
  (first, second) = (open_tab("/?house=3"), open_tab("/?house=3"))
  press_keys(first, "3 r")
  second.press("1")
  expect reading.news(second) == ["Red is on floor 3, so it can't reach the cake.", cleared]
  second.press("h")
  expect reading.news(second)
    == ["Load the geranium.", "You can finish in 5 more transfers.", cleared]
  second.press("3")
  expect score(second)[0] == "1" and not second.is_visible(cleared)
}
