import test_tabs { BrowserTab, css, open_tab, wait }
import ./opening { open_silent, save }
import ./playing { play }
import ./progress { Visit }
import ./reading { floor_of, news, places, score }

with test_tabs

fn touch(tab: BrowserTab, target: Str, time: Duration) {
  tab.finger_down(target, 10.0, 10.0)
  wait(time)
  tab.finger_up()
  wait(600ms)
}

test "a long touch on a parcel or its button shows its forecast, and makes no transfer" {
  tab = open_silent("/?house=2", has_touch: true, frame_rate: 60)
  target = each(css(".parcel.brick .reach"), "Load the brick")
  touch(tab, target, each(450ms, 3s))
  expect score(tab) == ["0", "3"] and floor_of(tab, ".forecast.tint-violet") == 1.0
  expect news(tab) == [
    "Forecast",
    "Load the brick: Yellow rises to 5, Green rises to 3, Blue rises to 5, Violet sinks to 1.",
  ]

  touch(tab, target, 200ms)
  expect score(tab) == ["1", "3"] and not tab.is_visible("Forecast")
}

test "a long touch on a parcel that's out of reach says why" {
  tab = open_silent("/?house=3", has_touch: true, frame_rate: 60)
  touch(tab, "Load the cake", 1s)
  expect news(tab) == ["Red is on floor 3, so it can't reach the cake."]
}

test "a parcel with two transfers has a forecast for each, in the picture, the list and the menu" {
  tab = open_silent("/?lane=1", has_touch: true, frame_rate: 60)
  save(tab, [(:lane(1), Visit { route: [0, -1] })])
  wait(1s)
  into_green = "Load the bread into Green: Yellow rises to 5, Green sinks to 1."
  touch(tab, css(".parcel.bread .reach"), 1s)
  expect news(tab)[1..] == ["Load the bread into Yellow: No basket moves.", into_green]

  is_menu = each(true, false)
  if is_menu { touch(tab, css(".parcel.bread .reach"), 100ms) }
  touch(
    tab,
    css(if is_menu { "[role=menuitem]:nth-child(2)" } else { "li button:nth-child(2)" }),
    1s,
  )
  expect news(tab)[1..] == [into_green]
  expect floor_of(tab, ".forecast.tint-green") == 1.0 and score(tab) == ["2", "4"]
}

test "a touch that turns into a scroll asks for nothing" {
  tab = open_silent("/?house=2", has_touch: true, frame_rate: 60)
  tab.finger_down("Load the brick", 10.0, 10.0)
  tab.cancel_touch()
  wait(1s)
  expect not tab.is_visible("Forecast") and score(tab) == ["0", "3"]
}

test "a slow click with a mouse is still a transfer" {
  tab = open_silent("/?house=2", has_touch: true, frame_rate: 60)
  tab.point_at("Load the keys", 10.0, 10.0)
  tab.pointer_down()
  wait(1s)
  tab.pointer_up()
  expect score(tab) == ["1", "3"]
}

test "the help tells a touch player how to see a forecast" {
  tab = open_silent("/", has_touch: true, frame_rate: 60)
  tab.resize(375, 760)
  tab.tap("How to play")
  expect tab.has_text(css("dialog"), "On a touch screen, touch and hold it or its button")
}

// House 1 has been won, and house 2 is open.
fn open_next_house() -> BrowserTab {
  tab = open_silent("/", has_touch: true)
  play(tab, "bread bread")
  tab.tap("Next house")
  wait(1s)
  tab
}

test "a finger that stays down across Back asks for no forecast in the other house" {
  set_time_limit(120s)
  tab = open_next_house()
  item = each("brick", "keys")
  tab.finger_down(each("Load the {item}", css(".parcel.{item} .reach")), 10.0, 10.0)
  wait(100ms)
  tab.back()
  wait(1s)
  tab.finger_up()
  wait(600ms)
  expect tab.address() == "/?house=1" and score(tab) == ["0", "2", "2"]
  expect not tab.is_visible("Forecast") and tab.count(css(".forecast")) == 0
}

type Means = finger | mouse | space

fn put_down(tab: BrowserTab, means: Means, target: Str) {
  match means {
    :finger => tab.finger_down(target, 10.0, 10.0)
    :mouse => {
      tab.point_at(target, 10.0, 10.0)
      tab.pointer_down()
    }
    :space => {
      tab.focus(target)
      tab.key_down("space")
    }
  }
}

fn let_go(tab: BrowserTab, means: Means) {
  match means {
    :finger => tab.finger_up()
    :mouse => tab.pointer_up()
    :space => tab.key_up("space")
  }
}

test "a press that's let go just after Back makes no transfer, and the next one does" {
  set_time_limit(120s)
  (tab, means) = (open_next_house(), Means.all[each(0..3)])
  put_down(tab, means, "Load the keys")
  wait(100ms)
  tab.back()
  wait(100ms)
  let_go(tab, means)
  wait(1s)
  expect score(tab) == ["0", "2", "2"] and floor_of(tab, ".parcel.bread") == 5.0
  tab.forward()
  expect score(tab) == ["0", "3"]
  put_down(tab, means, "Load the keys")
  let_go(tab, means)
  expect score(tab) == ["1", "3"]
}

// Houses 11 and 12 both have a game in a dead end with a parcel waiting, so that there's something
// for each control to do. Back leads from house 12 to house 11.
fn open_two_games() -> BrowserTab {
  tab = open_silent("/?house=1", has_touch: true)
  save(tab, [
    (:street(11), Visit { route: [5, 1, 0] }),
    (:street(12), Visit { route: [5, 0, 2, 3, 2, 3] }),
  ])

  tab.visit("/?house=11")
  tab.click("Houses")
  tab.click(css("nav a[href='?house=12']"))
  wait(1s)
  tab
}

type Exit = back | forward | map

// Begins a press in one house and ends it in the other, where it has to change nothing that's shown
// or saved. It leaves the tab in house 12 again.
fn expect_no_effect(tab: BrowserTab, exit: Exit, begin: fn(), end: fn()) {
  if exit == :forward { tab.back() }
  address = tab.address()
  begin()
  wait(100ms)
  match exit {
    :back => tab.back()
    :forward => tab.forward()
    :map => {
      tab.press("s")
      tab.press_in(css("nav a[href='?house=11']"), "enter")
    }
  }

  expect tab.address() != address
  (opened, kept) = (tab.screen(), tab.stored(:local, "progress"))
  end()
  wait(1s)
  expect tab.screen() == opened and tab.stored(:local, "progress") == kept
  expect tab.count(css(".forecast")) == 0
  if exit == :back { tab.forward() }
  if exit == :map { tab.back() }
}

const controls: List<Text> = [
  ".parcel.dog",
  "li:nth-child(1) button",
  "li:nth-child(6) button",
  ".tools button:nth-child(1)",
  ".tools button:nth-child(3)",
  ".tools button:nth-child(4)",
  ".tools button:nth-child(5)",
  ".dead-end button",
  ".setting input",
]

test "whatever is pressed, and however the house changes, it does nothing in the other house" {
  set_time_limit(120s)
  (means, exit, time) = (Means.all[each(0..3)], Exit.all[each(0..3)], each(100ms, 1s))
  tab = open_two_games()

  // A parcel in the picture can't take the focus.
  for control in controls[if means == :space { 1 } else { 0 }..] {
    expect_no_effect(
      tab,
      exit,
      () => put_down(tab, means, css(control)),
      () => {
        wait(time)
        let_go(tab, means)
      },
    )
  }
}

test "nor does a key that goes on repeating there" {
  set_time_limit(120s)
  (key, exit) = (each("1", "d", "z", "r", "h", "enter"), Exit.all[each(0..2)])
  tab = open_two_games()
  tab.focus("Undo")
  expect_no_effect(
    tab,
    exit,
    () => tab.key_down(key),
    () => {
      tab.key_repeat(key)
      tab.key_up(key)
    },
  )
}

test "nor does the second half of a slow double click" {
  set_time_limit(120s)
  tab = open_two_games()
  for control in controls {
    expect_no_effect(
      tab,
      :back,
      () => tab.click("Hint"),
      () => tab.fire_event(css(control), "click", detail: "2"),
    )
  }
}

test "a parcel that's being dragged doesn't become one of the other house's" {
  tab = open_next_house()
  put_down(tab, :mouse, css(".parcel.keys"))
  tab.back()
  tab.point_at(css("h2"), 10.0, 10.0)
  expect tab.count(css(".forecast")) == 0
  tab.pointer_up()
  tab.hover(css(".parcel.bread"))
  expect tab.count(css(".forecast")) == 5 and score(tab) == ["0", "2", "2"]
}

test "a press does nothing in a house that Back has to load afresh" {
  set_time_limit(120s)
  (tab, means) = (open_silent("/?house=1", has_touch: true, frame_rate: 60), Means.all[each(0..3)])
  tab.visit("/?house=2")
  put_down(tab, means, "Load the keys")
  tab.back()
  let_go(tab, means)
  wait(1s)
  expect score(tab) == ["0", "2"]
}

test "of a slow triple click on a parcel's button, the first and the third count" {
  tab = open_tab("/?house=2")
  tab.click("Load the keys")
  for (click_count, transfers) in [("2", "1"), ("3", "2")] {
    wait(400ms)
    tab.fire_event("Unload the keys", "click", detail: click_count)
    expect score(tab)[0] == transfers
  }
}

test "Back up ignores both the second and the third click of a series, but not Enter" {
  tab = open_tab("/?house=2")
  play(tab, "brick")
  for click_count in ["2", "3"] {
    tab.fire_event("Back up 1", "click", detail: click_count)
    expect score(tab)[0] == "1"
  }

  tab.press_in("Back up 1", "enter")
  expect score(tab)[0] == "0"
}

test "quick clicks on two different parcels both count" {
  tab = open_tab("/?house=2")
  tab.click("Load the keys")
  wait(100ms)
  tab.click("Load the brick")
  expect score(tab)[0] == "2"
  expect places(tab) == ["In Blue, wanted on floor 5", "In Violet, just a weight"]
}

test "Undo takes both halves of a double click, and Redo each repeat of its key" {
  tab = open_tab("/?house=2")
  for _ in 0..4 { tab.press("1") }
  tab.double_click("Undo")
  expect score(tab)[0] == "2"
  tab.key_down("y")
  tab.key_repeat("y")
  tab.key_up("y")
  expect score(tab)[0] == "4"
}

test "a long touch that ends in no click doesn't cost Deliver its next tap" {
  tab = open_silent("/?house=1", has_touch: true, frame_rate: 60)
  play(tab, "bread")
  tab.finger_down("Unload the bread", 10.0, 10.0)
  wait(1s)
  tab.cancel_touch()
  expect tab.is_visible("Forecast")
  tab.tap("Deliver")
  expect score(tab) == ["2", "2", "2"]
}

test "a second finger in the other house doesn't make a long touch its own" {
  set_time_limit(120s)
  tab = open_next_house()
  tab.finger_down("Load the keys", 10.0, 10.0)
  wait(100ms)
  tab.back()
  tab.finger_down(css("h2"), 10.0, 10.0, finger: 2)
  wait(1s)
  expect tab.address() == "/?house=1" and not tab.is_visible("Forecast")
}
