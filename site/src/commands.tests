import test_tabs { css, open_tab, wait }
import ./reading { news, score }

with test_tabs

test "a house can be played from the keyboard" {
  tab = open_tab("/?house=2")
  for key in ["2", "r", "1", "2", "z", "y", "h"] {
    tab.press(key)
    wait(500ms)
  }

  expect news(tab) == ["Unload the keys.", "You can finish in 1 more transfer."]
  tab.press("1")
  wait(3s)
  expect score(tab) == ["3", "3", "3"] and tab.is_focused("Next house")
  tab.press("enter")
  expect tab.address() == "/?house=3"
  tab.press("3")
  expect score(tab) == ["1", "5"]
}

test "a key with no parcel does nothing, and nor does a key in a dialog" {
  tab = open_tab("/")
  tab.press("2")
  tab.press("?")
  expect tab.is_visible("Move the bread")
  tab.press("1")
  tab.press("escape")
  expect tab.count(css("dialog")) == 0 and score(tab) == ["0", "2"]
  tab.press("s")
  expect tab.is_visible("The street")
}
