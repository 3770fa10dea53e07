// Tests of what's in view, and what can be reached, in a small window.
import test_tabs { css, open_tab, wait }
import ./house { Address }
import ./opening { open_almost_won, resume }
import ./playing { open_after, press_keys, street_party }
import ./reading { score }
import ./viewport { Screen, open_screen }

with test_tabs

fn Screen.controls_in_view(self) -> List<Bool> {
  @in_view("main > section", "button, input") + @in_view("main > header", "button")
}

// Scrolls down a little at a time until each control has been wholly in view, and then back up.
fn Screen.expect_all_reachable(self) {
  var seen = @controls_in_view()
  for _ in 0..40 {
    if not seen.has(false) { break }
    @scroll(F64(@height) / 5.0)
    for i, is_in_view in @controls_in_view() {
      if is_in_view { seen[i] = true }
    }
  }

  expect not seen.has(false)
  expect not @tab.overflows_horizontally(css("html, main > section, main > header"))
  @scroll(-2000.0)
  expect not @in_view("main > header", "button").has(false)
}

test "at 400% zoom, each of lane 7's buttons can be scrolled into view, and so can Houses again" {
  set_time_limit(120s)
  open_screen("/?lane=7", (480, 230), has_touch: false).expect_all_reachable()
}

test "in a window of any shape, every control can be scrolled into view, and its words fit it" {
  set_time_limit(120s)
  size = each((320, 200), (480, 230), (568, 320), (844, 340), (540, 520), (320, 480), (1280, 600))

  // These have the most parcels in the street, and the most buttons in the Lane.
  screen = open_screen(each("/?house=12", "/?lane=7"), size)
  screen.expect_all_reachable()
  expect not screen.tab.overflows_horizontally(css("button, li"))
}

test "on a phone either way up, lane 2's dead end is on the screen until it's backed out of" {
  screen = open_screen("/?lane=2", each((390, 664), (844, 340)))
  tab = screen.tab
  tab.tap(each(css(".parcel.dog"), "Load the dog"))
  wait(1s)
  expect screen.shows_warning()
  tab.tap("Back up 1")
  wait(1s)
  expect score(tab) == ["0", "8"] and tab.count(css(".dead-end")) == 0
  tab.tap("Warn me at dead ends")
  tab.tap("Load the dog")
  wait(1s)
  expect score(tab) == ["1", "8"] and tab.count(css(".dead-end")) == 0
}

const phones = [(390, 664), (844, 340), (390, 800)]

// The shortest way into a dead end, in each set house that has one and in a made-up house that's as
// tall as any.
const dead_ends: List<(Address, List<Int>)> = [
  (:street(2), [1]),
  (:street(4), [0, 0, 2]),
  (:street(5), [2, 2]),
  (:street(6), [2]),
  (:street(8), [2]),
  (:street(9), [2]),
  (:street(10), [0, 2]),
  (:street(11), [0]),
  (:street(12), [0]),
  (:street(15), [2]),
  (:lane(2), [0]),
  (:lane(4), [0, 0]),
  (:lane(5), [-2]),
  (:lane(6), [3]),
  (:lane(7), [3]),
  (:lane(8), [2]),
]

test "in any house, and wherever the page is scrolled to, a warning appears on the screen" {
  set_time_limit(120s)
  (screen, is_at_bottom) = (open_screen("/", phones[each(0..3)]), each(false, true))
  for (address, route) in dead_ends {
    resume(screen.tab, address, route)
    screen.tab.press("z")
    wait(100ms)
    if is_at_bottom { screen.scroll(2000.0) }
    expect screen.tab.count(css(".dead-end")) == 0
    screen.tab.press("y")
    wait(100ms)
    expect screen.shows_warning()
  }
}

test "with a warning on the screen, every control can still be reached" {
  set_time_limit(120s)
  (address, key) = each(("/?house=12", "1"), ("/?lane=7", "4"))
  screen = open_screen(address, each((390, 664), (844, 340), (480, 230)))
  screen.tab.press(key)
  wait(1s)
  expect screen.tab.is_visible("Back up 1")
  screen.expect_all_reachable()
}

test "the keyboard's focus doesn't hide under the warning" {
  set_time_limit(120s)
  screen = open_screen("/?house=12", each((390, 664), (844, 340)), has_touch: false)
  screen.tab.press("1")
  wait(1s)
  screen.tab.focus("How to play")

  // That's six parcels, Undo, Restart, Hint, Deliver and Back up.
  for _ in 0..11 {
    screen.tab.press("tab")
    expect screen.in_view("main > section", ":focus") == [true]
  }

  expect screen.tab.is_focused("Back up 1")
}

test "at 390 by 800, house 12 says why the bread is aboard, under its picture and every button" {
  set_time_limit(120s)
  screen = open_screen("/?house=12", (390, 800), has_touch: each(true, false))
  press_keys(screen.tab, "6 1 3 4 1 5 6 2 5 3 1 5 6 2 5 6 5 d")
  wait(1s)
  expect score(screen.tab) == ["19", "20"] and screen.tab.is_visible("Back up 1")
  expect screen.says("Violet moved away before the bread could be delivered.")
  expect screen.shows_warning() and screen.in_view("main", ".stage") == [true]
  expect not screen.in_view("main", "button").has(false)
}

test "at 390 by 664, house 11 says why the fish is aboard, with or without a warning" {
  set_time_limit(120s)
  (screen, is_warned) = (open_screen("/?house=11", (390, 664)), each(true, false))
  tab = screen.tab
  if not is_warned { tab.tap("Warn me at dead ends") }
  for item in ["brick", "fish", "dog"] {
    tab.tap(css(".parcel.{item}"))
    wait(1s)
  }

  tab.tap("Deliver")
  wait(1s)
  expect score(tab) == ["4", "17"] and tab.is_visible("Back up 4") == is_warned

  // The tap had to scroll down to Deliver.
  for pixels in [0.0, -2000.0] {
    screen.scroll(pixels)
    expect screen.says("Yellow moved away before the fish could be delivered.")
    expect not is_warned or screen.shows_warning()
  }
}

// Games where a press passes over parcels, and how many. No set house has more than one, and a
// made-up house has just three errands, of which the first that's waiting is always delivered.
const passes: List<(Address, List<Int>, Int)> = [
  (:street(10), [0, 1, 2, 3], 1),
  (:street(11), [5, 1, 0], 1),
  (:street(12), [5, 0, 2, 2, 3, 4, 5], 1),
  (:street(16), [2, 4, 3, 0, 4, 1], 1),
  (:street(453), [1, 4, 2, 0, 3, 4], 2),
]

test "wherever the page is scrolled to, each parcel that's passed over is explained on the screen" {
  set_time_limit(120s)
  (screen, is_warned) = (open_screen("/", phones[each(0..3)]), each(true, false))
  tab = screen.tab
  for (address, route, count) in passes {
    resume(screen.tab, address, route)
    if not is_warned { tab.click("Warn me at dead ends") }
    for pixels in [-2000.0, 2000.0] {
      screen.scroll(pixels)
      tab.press("d")
      wait(200ms)
      sentences = tab.texts(css("main > section p")).filter(it => it.contains("moved away before"))
      expect sentences.size == count and sentences.all(it => screen.says(it))
      expect tab.count(css(".dead-end")) == 0 or screen.shows_warning()
      while score(tab)[0] != "{route.size}" { tab.press("z") }
      expect not tab.has_text(css("main > section"), "moved away before")
    }
  }
}

test "with a warning and two explanations on the screen, every control can still be reached" {
  set_time_limit(120s)
  screen = open_screen("/", each((390, 664), (844, 340), (480, 230)))
  (address, route, _) = passes[4]
  resume(screen.tab, address, route)
  screen.tab.press("d")
  wait(1s)
  expect screen.tab.count(css(".dead-end")) == 1
  screen.expect_all_reachable()
}

test "on a phone, the biggest house and its buttons fit the screen together" {
  tab = open_tab("/?house=12")
  tab.resize(375, 760)
  expect not tab.overflows_horizontally(css("html"))
  box = tab.bounding_box("Hint")
  expect box.y + box.height <= 760.0
}

test "a phone's list says where each parcel is wanted" {
  (address, wanted) = each(
    ("/?house=12", "to floor 4, to floor 2, to floor 3, to floor 2, to floor 2, a weight"),
    ("/?lane=8", "to Red 1, to Blue 3, to Violet 3, a weight"),
  )

  tab = open_tab(address)
  expect not tab.is_visible(css(".wanted", text: "a weight"))
  tab.resize(each(320, 375), 760)
  expect tab.is_visible(css(".wanted", text: "a weight"))
  expect tab.texts(css(".wanted")).join(", ") == wanted
  expect tab.bounding_boxes(css(".wanted")).all(box => box.width > 20.0 and box.height > 10.0)
  expect not tab.overflows_horizontally(css("html"))
  box = tab.bounding_box("Hint")
  expect box.y + box.height <= 760.0
}

test "at 390 by 800, house 12's picture and every button are on the screen" {
  tab = open_after("/?house=12", "{street_party} d", has_touch: each(true, false))
  tab.resize(390, 800)
  expect tab.is_visible("Back up 2") and not tab.overflows_horizontally(css("html"))
  for box in tab.bounding_boxes(css(".stage, button")) {
    expect box.x >= 0.0 and box.x + box.width <= 390.0
    expect box.y >= 0.0 and box.y + box.height <= 800.0
  }
}

test "a win in house 12 offers the Lane as well as house 13, and both fit a phone" {
  set_time_limit(120s)
  (way_on, address) = each(("Next house", "/?house=13"), ("Try the Lane", "/?lane=1"))
  (tab, _) = open_almost_won(:street(12))
  tab.resize(390, 800)
  tab.press("d")
  wait(3s)
  expect tab.texts(css(".victory a")) == ["Next house", "Try the Lane"]
  expect tab.is_focused("Next house")
  expect tab.bounding_boxes(css("button, a")).all(box => box.y + box.height <= 800.0)
  tab.click(way_on)
  expect tab.address() == address
}

test "opened from the Lane, the map shows both that house and Close" {
  set_time_limit(120s)
  (width, height) = each((390, 800), (800, 390), (1280, 720))
  tab = open_tab("/?lane={each(1, 8)}")
  tab.resize(width, height)
  tab.click("Houses")
  wait(1s)
  (map, close) = (tab.bounding_box(css("dialog")), tab.bounding_box("Close"))
  house = tab.bounding_box(css("[aria-current]"))
  expect 0.0 <= map.y <= close.y and close.y + close.height <= house.y
  expect house.y + house.height <= map.y + map.height <= F64(height)
  tab.click("Close")
  expect tab.count(css("dialog")) == 0
}

test "`?` lists the keys on a laptop that's zoomed to 200%" {
  tab = open_tab("/")
  tab.resize(640, 400)
  tab.press("?")
  expect tab.is_visible("Move the bread")
}

test "at any width, the help lists every key, and fits" {
  tab = open_tab("/?house=4")
  tab.resize(each(320, 480, 640, 832, 1280), 600)
  tab.press("?")
  expect tab.texts(css("dialog dd")) == ["1", "2", "3", "D", "Z", "Y", "R", "H", "S", "?"]
  expect not tab.overflows_horizontally(css("dialog"))
}
