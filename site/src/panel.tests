import test_tabs { css, open_tab, wait }

with test_tabs

test "the list and the count follow a parcel from its window to its home" {
  tab = open_tab("/")
  expect tab.texts(css("dd")) == ["0", "2"]
  expect tab.texts(css(".about b")) == ["Bread, 2 lb"]
  expect tab.texts(css(".about small")) == ["On floor 5, wanted on floor 1"]
  tab.click("Load the bread")
  wait(3s)
  expect tab.texts(css(".about small")) == ["In Green, wanted on floor 1"]
  expect tab.texts(css(".news p")) == [
    "Bread loaded into Green.",
    "Green (5 lb) lifts Red (2 lb) by 1 floor.",
    "Green (5 lb) lifts Blue (2 lb) by 1 floor.",
    "Green (5 lb) lifts Yellow (3 lb) by 1 floor.",
    "Green (5 lb) lifts Violet (3 lb) by 1 floor.",
  ]
  tab.click("Unload the bread")
  expect tab.texts(css(".about small")) == ["Delivered to floor 1"]
  expect tab.texts(css("dd")) == ["2", "2"]
}
