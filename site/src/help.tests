import test_tabs { css }
import ./opening { open_silent }

with test_tabs

test "the help tells a touch player how to see a forecast" {
  tab = open_silent("/", has_touch: true, frame_rate: 60)
  tab.resize(375, 760)
  tab.tap("How to play")
  expect tab.has_text(css("dialog"), "On a touch screen, touch and hold it or its button")
}

test "the help explains Deliver" {
  tab = open_silent("/")
  tab.press("?")
  expect tab.has_text(css("dialog"), "Deliver hands over every parcel that's waiting")
  expect tab.has_text(css("dialog"), "another order, by hand, may do better")
}
