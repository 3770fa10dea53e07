import test_tabs { BrowserTab, css, open_blank_tab, wait }
import ./reading { floor_of, play, score }

with test_tabs

fn open_on_touch_screen(address: Str) -> BrowserTab {
  tab = open_blank_tab()
  tab.add_touch_screen()
  tab.visit(address)
  tab.click("Turn sound off")
  tab
}

fn touch(tab: BrowserTab, target: Str, time: Duration) {
  tab.finger_down(target, 10.0, 10.0)
  wait(time)
  tab.finger_up()
  wait(600ms)
}

test "a long touch on a parcel or its button shows its forecast, and makes no transfer" {
  tab = open_on_touch_screen("/?house=2")
  target = each(css(".parcel.brick .reach"), "Load the brick")
  touch(tab, target, each(450ms, 3s))
  expect score(tab) == ["0", "3"] and floor_of(tab, ".forecast.tint-violet") == 1.0
  expect tab.texts(css(".news p")) == [
    "Forecast",
    "Load the brick: Yellow rises to 5, Green rises to 3, Blue rises to 5, Violet sinks to 1.",
  ]

  touch(tab, target, 200ms)
  expect score(tab) == ["1", "3"] and not tab.is_visible("Forecast")
}

test "a long touch on a parcel that's out of reach says why" {
  tab = open_on_touch_screen("/?house=3")
  touch(tab, "Load the cake", 1s)
  expect tab.texts(css(".news p")) == ["Red is on floor 3, so it can't reach the cake."]
}

test "a parcel with two transfers has a forecast for each, in the picture, the list and the menu" {
  tab = open_on_touch_screen("/?lane=1")
  tab.store(:local, "progress", `{"lane_visits":[[1,{"route":[0,-1]}]],"has_sound":false}`)
  wait(1s)
  into_green = "Load the bread into Green: Yellow rises to 5, Green sinks to 1."
  touch(tab, css(".parcel.bread .reach"), 1s)
  expect tab.texts(css(".news p"))[1..]
    == ["Load the bread into Yellow: No basket moves.", into_green]

  is_menu = each(true, false)
  if is_menu { touch(tab, css(".parcel.bread .reach"), 100ms) }
  touch(
    tab,
    css(if is_menu { "[role=menuitem]:nth-child(2)" } else { "li button:nth-child(2)" }),
    1s,
  )
  expect tab.texts(css(".news p"))[1..] == [into_green]
  expect floor_of(tab, ".forecast.tint-green") == 1.0 and score(tab) == ["2", "4"]
}

test "a touch that turns into a scroll asks for nothing" {
  tab = open_on_touch_screen("/?house=2")
  tab.finger_down("Load the brick", 10.0, 10.0)
  tab.cancel_touch()
  wait(1s)
  expect not tab.is_visible("Forecast") and score(tab) == ["0", "3"]
}

test "a slow click with a mouse is still a transfer" {
  tab = open_on_touch_screen("/?house=2")
  tab.point_at("Load the keys", 10.0, 10.0)
  tab.pointer_down()
  wait(1s)
  tab.pointer_up()
  expect score(tab) == ["1", "3"]
}

test "the help tells a touch player how to see a forecast" {
  tab = open_on_touch_screen("/")
  tab.resize(375, 760)
  tab.tap("How to play")
  expect tab.has_text(css("dialog"), "On a touch screen, touch and hold it or its button")
}

// House 1 has been won, and house 2 is open.
fn open_next_house() -> BrowserTab {
  tab = open_on_touch_screen("/")
  tab.set_frame_rate(4)
  play(tab, "bread bread")
  tab.tap("Next house")
  wait(1s)
  tab
}

test "a finger that stays down across Back asks for no forecast in the other house" {
  set_time_limit(120s)
  tab = open_next_house()
  item = each("brick", "keys")
  tab.finger_down(each("Load the {item}", css(".parcel.{item} .reach")), 10.0, 10.0)
  wait(100ms)
  tab.back()
  wait(1s)
  tab.finger_up()
  wait(600ms)
  expect tab.address() == "/?house=1" and score(tab) == ["0", "2", "2"]
  expect not tab.is_visible("Forecast") and tab.count(css(".forecast")) == 0
}

type Means = finger | mouse | space

fn put_down(tab: BrowserTab, means: Means, target: Str) {
  match means {
    :finger => tab.finger_down(target, 10.0, 10.0)
    :mouse => {
      tab.point_at(target, 10.0, 10.0)
      tab.pointer_down()
    }
    :space => {
      tab.focus(target)
      tab.key_down("space")
    }
  }
}

fn let_go(tab: BrowserTab, means: Means) {
  match means {
    :finger => tab.finger_up()
    :mouse => tab.pointer_up()
    :space => tab.key_up("space")
  }
}

test "a press that's let go just after Back makes no transfer, and the next one does" {
  set_time_limit(120s)
  (tab, means) = (open_next_house(), Means.all[each(0..3)])
  put_down(tab, means, "Load the keys")
  wait(100ms)
  tab.back()
  wait(100ms)
  let_go(tab, means)
  wait(1s)
  expect score(tab) == ["0", "2", "2"] and floor_of(tab, ".parcel.bread") == 5.0
  tab.forward()
  expect score(tab) == ["0", "3"]
  put_down(tab, means, "Load the keys")
  let_go(tab, means)
  expect score(tab) == ["1", "3"]
}
