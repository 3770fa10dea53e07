import test_tabs { css, open_tab, wait }
import ./reading { score }

with test_tabs

test "why a parcel stayed aboard outlasts a hint and a refusal, but not Undo and Redo" {
  moved_away = "Yellow moved away before the fish could be delivered."
  tab = open_tab("/?house=11")
  for key in "6 2 1 d h".words() { tab.press(key) }
  expect tab.is_visible(moved_away)
  tab.press("3")
  expect tab.is_visible(moved_away)
  expect tab.texts(css(".news p")) == ["Yellow is on floor 2, so it can't reach the keys."]
  for key in "z y".words() { tab.press(key) }
  wait(1s)
  expect score(tab)[0] == "4" and tab.is_visible("Back up 4") and not tab.is_visible(moved_away)
}

test "word of another tab stays under a refusal and a hint, until the next transfer" {
  cleared = "This game was won or started over in another tab, and Undo brings it back."
  (first, second) = (open_tab("/?house=3"), open_tab("/?house=3"))
  for key in "3 r".words() { first.press(key) }
  second.press("1")
  expect second.texts(css(".news p")) == ["Red is on floor 3, so it can't reach the cake.", cleared]
  second.press("h")
  expect second.texts(css(".news p"))
    == ["Load the geranium.", "You can finish in 5 more transfers.", cleared]
  second.press("3")
  expect score(second)[0] == "1" and not second.is_visible(cleared)
}
