import test_tabs { BrowserTab, css, open_tab, wait }
import ./opening { bread_at_shared_window, open_silent, save }
import ./playing { open_after, play, street_party }
import ./progress { Visit }
import ./reading { floor_of, news, places, score }
import ./viewport { open_screen }

with test_tabs

// Double clicks and double taps.

test "a double click is one transfer" {
  tab = open_tab("/")
  tab.double_click(css(".parcel.bread"))
  wait(3s)
  expect tab.texts(css(".tint-green .pounds")) == ["5 lb"]
}

test "so is a double tap" {
  tab = open_silent("/", has_touch: true, frame_rate: 60)
  tab.tap(css("li button"))
  tab.tap(css("li button"))
  expect score(tab) == ["1", "2"]
}

test "so is a double click on a parcel's button, but a slower second click counts" {
  tab = open_tab("/")
  tab.double_click(css("li button"))
  wait(250ms)
  tab.click(css("li button"))
  expect score(tab) == ["1", "2"]
  wait(150ms)
  tab.click(css("li button"))
  expect score(tab) == ["2", "2", "2"]
}

// `double_click` takes no time, so this sends a click that the browser counts as the second of two.
fn finish_double_click(tab: BrowserTab, target: Str) {
  tab.fire_event(target, "click", detail: "2")
}

test "a double click that takes 400 ms is one transfer too" {
  tab = open_tab("/?house=2")
  tab.click("Load the keys")
  wait(400ms)
  finish_double_click(tab, "Unload the keys")
  expect score(tab) == ["1", "3"]
}

test "at any speed, on any parcel or button, a double click counts once and the next click counts" {
  tab = open_silent("/?house=5")

  // The cheese and the fish share a window, so the second half can land on the other one.
  targets = [".parcel.cheese", ".parcel.fish", "li:nth-child(1) button", "li:nth-child(2) button"]
  (first, second) = (css(targets[each(0..4)]), css(targets[each(0..4)]))
  tab.click(first)
  wait(each(0ms, 360ms, 500ms, 900ms))
  finish_double_click(tab, second)
  expect score(tab)[0] == "1"
  wait(3s)
  tab.click(first)
  expect score(tab)[0] == "2"
}

test "a double tap is one transfer, though another parcel slides under the finger" {
  tab = open_silent("/?house=5", has_touch: true, frame_rate: 60)

  // The cheese is at this spot, and the fish takes its place once it has been loaded.
  for _ in 0..2 {
    tab.finger_down(css(".stage svg"), 288.0, -478.0)
    tab.finger_up()
    wait(320ms)
  }

  expect score(tab)[0] == "1"
}

test "a double click on a choice is one transfer" {
  tab = bread_at_shared_window()
  is_menu = each(true, false)
  if is_menu { tab.press("1") }
  ways = if is_menu { "[role=menuitem]" } else { "li button" }
  tab.double_click(css("{ways}:nth-child({each(1, 2)})"))
  wait(3s)
  expect score(tab) == ["3", "4"]
}

test "of a slow triple click on a parcel's button, the first and the third count" {
  tab = open_tab("/?house=2")
  tab.click("Load the keys")
  for (click_count, transfers) in [("2", "1"), ("3", "2")] {
    wait(400ms)
    tab.fire_event("Unload the keys", "click", detail: click_count)
    expect score(tab)[0] == transfers
  }
}

test "quick clicks on two different parcels both count" {
  tab = open_tab("/?house=2")
  tab.click("Load the keys")
  wait(100ms)
  tab.click("Load the brick")
  expect score(tab)[0] == "2"
  expect places(tab) == ["In Blue, wanted on floor 5", "In Violet, just a weight"]
}

test "a slow double click on Deliver is one press, and so is a double tap" {
  is_tap = each(true, false)
  tab = open_after("/?house=12", street_party, has_touch: is_tap)
  if is_tap {
    tab.tap("Deliver")
    wait(200ms)
    tab.tap("Deliver")
  } else {
    tab.click("Deliver")
    wait(600ms)
    tab.fire_event("Deliver", "click", detail: "2")
  }

  expect score(tab) == ["6", "20"]
}

test "a press of Deliver that wins doesn't go on to the next house, however long it lasts" {
  tab = open_after("/", "1")
  is_key = each(true, false)
  tab.focus("Deliver")
  if is_key { tab.key_down("enter") } else { tab.click("Deliver") }
  wait(1s)
  expect tab.is_focused("Next house")
  if is_key {
    tab.key_repeat("enter")
    tab.key_up("enter")
  } else {
    // The win has moved the buttons, so the second half can land on something else.
    for target in ["Next house", css(".setting")] { tab.fire_event(target, "click", detail: "2") }
  }

  expect tab.address() == "/?house=1" and tab.is_checked("Warn me at dead ends")
  if is_key { tab.press("enter") } else { tab.click("Next house") }
  expect tab.address() == "/?house=2"
}

test "on a phone, a double click on the dog or its button leaves one transfer, and the warning" {
  screen = open_screen("/?lane=2", each((390, 664), (844, 340)))
  screen.tab.double_click(each(css(".parcel.dog"), "Load the dog"))
  wait(1s)
  expect score(screen.tab) == ["1", "8"] and screen.shows_warning()
}

test "Back up ignores the second half of a double click or tap, though it appears right there" {
  set_time_limit(120s)
  (is_tap, gap) = each((true, 100ms), (true, 300ms), (false, 100ms), (false, 900ms))
  screen = open_screen("/?house=11", (844, 340))
  tab = screen.tab

  // The brick's button is brought to the bottom edge.
  brick = tab.bounding_box("Load the brick")
  screen.scroll(brick.y + brick.height - 330.0)
  first = tab.bounding_box("Load the brick")
  if is_tap { tab.tap("Load the brick") } else { tab.click("Load the brick") }
  wait(gap)
  second = tab.bounding_box("Back up 1")
  expect second.overlaps(first)
  if is_tap {
    middle = (first.x + first.width / 2.0, first.y + first.height / 2.0)
    tab.finger_down("Back up 1", middle.0 - second.x, middle.1 - second.y)
    tab.finger_up()
  } else {
    tab.fire_event("Back up 1", "click", detail: "2")
  }

  wait(1s)
  expect score(tab) == ["1", "17"] and screen.shows_warning()
  tab.click("Back up 1")
  expect score(tab) == ["0", "17"]
}

test "Back up ignores both the second and the third click of a series, but not Enter" {
  tab = open_tab("/?house=2")
  play(tab, "brick")
  for click_count in ["2", "3"] {
    tab.fire_event("Back up 1", "click", detail: click_count)
    expect score(tab)[0] == "1"
  }

  tab.press_in("Back up 1", "enter")
  expect score(tab)[0] == "0"
}

test "Undo takes both halves of a double click, and Redo each repeat of its key" {
  tab = open_tab("/?house=2")
  for _ in 0..4 { tab.press("1") }
  tab.double_click("Undo")
  expect score(tab)[0] == "2"
  tab.key_down("y")
  tab.key_repeat("y")
  tab.key_up("y")
  expect score(tab)[0] == "4"
}

// Keys that are pressed quickly, or held.

test "a key that's pressed twice quickly makes two transfers" {
  tab = open_tab("/")
  tab.press("1")
  wait(250ms)
  tab.press("1")
  expect score(tab) == ["2", "2", "2"]
}

test "so does Enter or Space on a parcel's button" {
  tab = open_tab("/")
  tab.focus("Load the bread")
  key = each("enter", "space")
  tab.press(key)
  wait(100ms)
  tab.press(key)
  expect score(tab) == ["2", "2", "2"]
}

test "a key and a click don't hold each other up" {
  tab = open_tab("/?house=2")
  tab.press("1")
  tab.click("Unload the keys")
  tab.press("1")
  expect score(tab) == ["3", "3"]
}

test "a key that's held down makes one transfer" {
  tab = open_tab("/?house=2")
  tab.focus("Load the keys")
  key = each("1", "enter")
  tab.key_down(key)
  for _ in 0..5 {
    wait(200ms)
    tab.key_repeat(key)
  }

  tab.key_up(key)
  expect score(tab) == ["1", "3"]
}

test "a held key is one press of Deliver, but each separate press counts" {
  set_time_limit(120s)
  tab = open_after("/?house=12", street_party)
  tab.focus("Deliver")
  key = each("d", "enter", "space")
  tab.key_down(key)
  for _ in 0..5 {
    wait(200ms)
    tab.key_repeat(key)
  }

  tab.key_up(key)
  expect score(tab) == ["6", "20"]
  tab.press(key)
  expect score(tab) == ["7", "20"]
}

test "Undo goes on for as long as its key is held" {
  tab = open_tab("/?house=2")
  for _ in 0..3 { tab.press("1") }
  tab.key_down("z")
  tab.key_repeat("z")
  tab.key_up("z")
  expect score(tab) == ["1", "3"]
}

// The long touch.

fn touch(tab: BrowserTab, target: Str, time: Duration) {
  tab.finger_down(target, 10.0, 10.0)
  wait(time)
  tab.finger_up()
  wait(600ms)
}

test "a long touch on a parcel or its button shows its forecast, and makes no transfer" {
  tab = open_silent("/?house=2", has_touch: true, frame_rate: 60)
  target = each(css(".parcel.brick .reach"), "Load the brick")
  touch(tab, target, each(450ms, 3s))
  expect score(tab) == ["0", "3"] and floor_of(tab, ".forecast.tint-violet") == 1.0
  expect news(tab) == [
    "Forecast",
    "Load the brick: Yellow rises to 5, Green rises to 3, Blue rises to 5, Violet sinks to 1.",
  ]

  touch(tab, target, 200ms)
  expect score(tab) == ["1", "3"] and not tab.is_visible("Forecast")
}

test "a long touch on a parcel that's out of reach says why" {
  tab = open_silent("/?house=3", has_touch: true, frame_rate: 60)
  touch(tab, "Load the cake", 1s)
  expect news(tab) == ["Red is on floor 3, so it can't reach the cake."]
}

test "a parcel with two transfers has a forecast for each, in the picture, the list and the menu" {
  tab = open_silent("/?lane=1", has_touch: true, frame_rate: 60)
  save(tab, [(:lane(1), Visit { route: [0, -1] })])
  wait(1s)
  into_green = "Load the bread into Green: Yellow rises to 5, Green sinks to 1."
  touch(tab, css(".parcel.bread .reach"), 1s)
  expect news(tab)[1..] == ["Load the bread into Yellow: No basket moves.", into_green]

  is_menu = each(true, false)
  if is_menu { touch(tab, css(".parcel.bread .reach"), 100ms) }
  touch(
    tab,
    css(if is_menu { "[role=menuitem]:nth-child(2)" } else { "li button:nth-child(2)" }),
    1s,
  )
  expect news(tab)[1..] == [into_green]
  expect floor_of(tab, ".forecast.tint-green") == 1.0 and score(tab) == ["2", "4"]
}

test "a touch that turns into a scroll asks for nothing" {
  tab = open_silent("/?house=2", has_touch: true, frame_rate: 60)
  tab.finger_down("Load the brick", 10.0, 10.0)
  tab.cancel_touch()
  wait(1s)
  expect not tab.is_visible("Forecast") and score(tab) == ["0", "3"]
}

test "a slow click with a mouse is still a transfer" {
  tab = open_silent("/?house=2", has_touch: true, frame_rate: 60)
  tab.point_at("Load the keys", 10.0, 10.0)
  tab.pointer_down()
  wait(1s)
  tab.pointer_up()
  expect score(tab) == ["1", "3"]
}

test "a long touch that ends in no click doesn't cost Deliver its next tap" {
  tab = open_silent("/?house=1", has_touch: true, frame_rate: 60)
  play(tab, "bread")
  tab.finger_down("Unload the bread", 10.0, 10.0)
  wait(1s)
  tab.cancel_touch()
  expect tab.is_visible("Forecast")
  tab.tap("Deliver")
  expect score(tab) == ["2", "2", "2"]
}
