import test_tabs { css, open_tab, role, wait }
import ./opening { resume, silent_tab }
import ./playing { follow_hints, play }
import ./reading { score }

with test_tabs

test "a hint points at one parcel, until something changes" {
  tab = open_tab("/?house=2")
  tab.click("Hint")
  expect reading.news(tab) == ["Load the keys.", "You can finish in 3 more transfers."]
  expect tab.count(css(".pointer")) == 1 and tab.count(css(".keys .pointer")) == 1
  expect tab.attribute(css(".hinted"), "aria-label") == "Load the keys"
  play(tab, "keys")
  expect tab.count(css(".pointer")) == 0
}

test "the hints alone solve the hardest house in par" {
  set_time_limit(120s)
  tab = open_tab("/?house=12")
  tab.set_frame_rate(4)
  follow_hints(tab, 20)
  expect tab.is_visible(role(:img, "3 of 3 stars")) and score(tab) == ["20", "20", "20"]
}

test "a dead end is announced, with a way back to the last position that can be won" {
  tab = open_tab("/?house=2")
  play(tab, "keys keys")
  expect tab.count(css(".dead-end")) == 0
  play(tab, "brick brick")
  tab.click("Back up 2")
  wait(1s)
  expect tab.count(css(".dead-end")) == 0 and score(tab)[0] == "2"
}

test "Back up goes all the way, from more than a thousand transfers into a dead end" {
  tab = silent_tab()
  resume(tab, :street(4), [0, 0, 2] + List.filled(1100, 1))
  tab.click("Back up 1101")
  wait(1s)
  expect tab.count(css(".dead-end")) == 0 and score(tab)[0] == "2"
}

test "with the warnings off, only a hint tells of a dead end" {
  tab = open_tab("/?house=2")
  tab.click("Warn me at dead ends")
  tab.reload()
  play(tab, "brick")
  expect tab.count(css(".dead-end")) == 0
  tab.click("Hint")
  expect tab.is_visible("Back up 1")
}
