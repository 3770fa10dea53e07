import test_tabs { BrowserTab, css, wait }
import ./opening { open_silent, save }
import ./playing { play }
import ./progress { Visit }
import ./reading { floor_of, score }

with test_tabs

// House 1 has been won, and house 2 is open.
fn open_next_house() -> BrowserTab {
  tab = open_silent("/", has_touch: true)
  play(tab, "bread bread")
  tab.tap("Next house")
  wait(1s)
  tab
}

test "a finger that stays down across Back asks for no forecast in the other house" {
  set_time_limit(120s)
  tab = open_next_house()
  item = each("brick", "keys")
  tab.finger_down(each("Load the {item}", css(".parcel.{item} .reach")), 10.0, 10.0)
  wait(100ms)
  tab.back()
  wait(1s)
  tab.finger_up()
  wait(600ms)
  expect tab.address() == "/?house=1" and score(tab) == ["0", "2", "2"]
  expect not tab.is_visible("Forecast") and tab.count(css(".forecast")) == 0
}

test "a second finger in the other house doesn't make a long touch its own" {
  set_time_limit(120s)
  tab = open_next_house()
  tab.finger_down("Load the keys", 10.0, 10.0)
  wait(100ms)
  tab.back()
  tab.finger_down(css("h2"), 10.0, 10.0, finger: 2)
  wait(1s)
  expect tab.address() == "/?house=1" and not tab.is_visible("Forecast")
}

type Means = finger | mouse | space

fn put_down(tab: BrowserTab, means: Means, target: Str) {
  match means {
    :finger => tab.finger_down(target, 10.0, 10.0)
    :mouse => {
      tab.point_at(target, 10.0, 10.0)
      tab.pointer_down()
    }
    :space => {
      tab.focus(target)
      tab.key_down("space")
    }
  }
}

fn let_go(tab: BrowserTab, means: Means) {
  match means {
    :finger => tab.finger_up()
    :mouse => tab.pointer_up()
    :space => tab.key_up("space")
  }
}

test "a press that's let go just after Back makes no transfer, and the next one does" {
  set_time_limit(120s)
  (tab, means) = (open_next_house(), Means.all[each(0..3)])
  put_down(tab, means, "Load the keys")
  wait(100ms)
  tab.back()
  wait(100ms)
  let_go(tab, means)
  wait(1s)
  expect score(tab) == ["0", "2", "2"] and floor_of(tab, ".parcel.bread") == 5.0
  tab.forward()
  expect score(tab) == ["0", "3"]
  put_down(tab, means, "Load the keys")
  let_go(tab, means)
  expect score(tab) == ["1", "3"]
}

// Houses 11 and 12 both have a game in a dead end with a parcel waiting, so that there's something
// for each control to do. Back leads from house 12 to house 11.
fn open_two_games() -> BrowserTab {
  tab = open_silent("/?house=1", has_touch: true)
  save(tab, [
    (:street(11), Visit { route: [5, 1, 0] }),
    (:street(12), Visit { route: [5, 0, 2, 3, 2, 3] }),
  ])

  tab.visit("/?house=11")
  tab.click("Houses")
  tab.click(css("nav a[href='?house=12']"))
  wait(1s)
  tab
}

type Exit = back | forward | map

// Begins a press in one house and ends it in the other, where it has to change nothing that's shown
// or saved. It leaves the tab in house 12 again.
fn expect_no_effect(tab: BrowserTab, exit: Exit, begin: fn(), end: fn()) {
  if exit == :forward { tab.back() }
  address = tab.address()
  begin()
  wait(100ms)
  match exit {
    :back => tab.back()
    :forward => tab.forward()
    :map => {
      tab.press("s")
      tab.press_in(css("nav a[href='?house=11']"), "enter")
    }
  }

  expect tab.address() != address
  (opened, kept) = (tab.screen(), tab.stored(:local, "progress"))
  end()
  wait(1s)
  expect tab.screen() == opened and tab.stored(:local, "progress") == kept
  expect tab.count(css(".forecast")) == 0
  if exit == :back { tab.forward() }
  if exit == :map { tab.back() }
}

const controls: List<Text> = [
  ".parcel.dog",
  "li:nth-child(1) button",
  "li:nth-child(6) button",
  ".tools button:nth-child(1)",
  ".tools button:nth-child(3)",
  ".tools button:nth-child(4)",
  ".tools button:nth-child(5)",
  ".dead-end button",
  ".setting input",
]

test "whatever is pressed, and however the house changes, it does nothing in the other house" {
  set_time_limit(120s)
  (means, exit, time) = (Means.all[each(0..3)], Exit.all[each(0..3)], each(100ms, 1s))
  tab = open_two_games()

  // A parcel in the picture can't take the focus.
  for control in controls[if means == :space { 1 } else { 0 }..] {
    expect_no_effect(
      tab,
      exit,
      () => put_down(tab, means, css(control)),
      () => {
        wait(time)
        let_go(tab, means)
      },
    )
  }
}

test "nor does a key that goes on repeating there" {
  set_time_limit(120s)
  (key, exit) = (each("1", "d", "z", "r", "h", "enter"), Exit.all[each(0..2)])
  tab = open_two_games()
  tab.focus("Undo")
  expect_no_effect(
    tab,
    exit,
    () => tab.key_down(key),
    () => {
      tab.key_repeat(key)
      tab.key_up(key)
    },
  )
}

test "nor does the second half of a slow double click" {
  set_time_limit(120s)
  tab = open_two_games()
  for control in controls {
    expect_no_effect(
      tab,
      :back,
      () => tab.click("Hint"),
      () => tab.fire_event(css(control), "click", detail: "2"),
    )
  }
}

test "a parcel that's being dragged doesn't become one of the other house's" {
  tab = open_next_house()
  put_down(tab, :mouse, css(".parcel.keys"))
  tab.back()
  tab.point_at(css("h2"), 10.0, 10.0)
  expect tab.count(css(".forecast")) == 0
  tab.pointer_up()
  tab.hover(css(".parcel.bread"))
  expect tab.count(css(".forecast")) == 5 and score(tab) == ["0", "2", "2"]
}

test "a press does nothing in a house that Back has to load afresh" {
  set_time_limit(120s)
  (tab, means) = (open_silent("/?house=1", has_touch: true, frame_rate: 60), Means.all[each(0..3)])
  tab.visit("/?house=2")
  put_down(tab, means, "Load the keys")
  tab.back()
  let_go(tab, means)
  wait(1s)
  expect score(tab) == ["0", "2"]
}
