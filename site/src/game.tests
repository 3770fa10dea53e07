import test_tabs { css, open_tab, wait }
import ./playing { play, press_keys }
import ./reading { basket_floors, news, score }

with test_tabs

test "a parcel that isn't level with its basket stays where it is, and says why" {
  tab = open_tab("/?house=3")
  play(tab, "cake")
  expect news(tab) == ["Red is on floor 3, so it can't reach the cake."]
  expect score(tab) == ["0", "5"] and basket_floors(tab) == [3.0, 2.0, 3.0, 3.0, 5.0]
  expect tab.count(css(".ready")) == 1 and tab.count(css(".ready.geranium")) == 1
}

test "two tabs keep each other's scores" {
  (first, second) = (open_tab("/?house=1"), open_tab("/?house=2"))
  play(first, "bread")
  play(second, "keys brick")
  play(first, "bread")
  play(second, "keys")
  first.visit("/?house=2")
  second.visit("/?house=1")
  expect score(first) == ["0", "3", "3"] and score(second) == ["0", "2", "2"]
}

test "a tab that was left open doesn't save its old game over another tab's" {
  set_time_limit(120s)
  (forgotten, playing) = (open_tab("/?house=4"), open_tab("/?house=4"))
  play(playing, "bread bread keys dog")
  playing.close()
  play(forgotten, "dog")
  forgotten.reload()
  expect score(forgotten) == ["5", "6"]
}

const reset_by_other_tab =
  "This game was won or started over in another tab, and Undo brings it back."

test "a tab says why its game has gone, when another tab wins it or starts it over" {
  set_time_limit(120s)
  (first, second) = (open_tab("/?house=7"), open_tab("/?house=7"))
  for tab in [first, second] { tab.set_frame_rate(4) }
  press_keys(first, "1 2 4 5 3 4 5 d")
  wait(10s)
  expect first.is_visible("All delivered!") and score(first) == ["10", "10", "10"]
  expect score(second) == ["0", "10", "10"] and news(second) == [reset_by_other_tab]
  expect not first.is_visible(reset_by_other_tab)
  second.click("Undo")
  wait(1s)
  for tab in [first, second] {
    expect score(tab)[0] == "7" and not tab.is_visible(reset_by_other_tab)
  }

  first.click("Restart")
  wait(1s)
  expect second.is_visible(reset_by_other_tab) and not first.is_visible(reset_by_other_tab)
}

test "word of another tab stays under a refusal and a hint, until the next transfer" {
  (first, second) = (open_tab("/?house=3"), open_tab("/?house=3"))
  press_keys(first, "3 r")
  second.press("1")
  expect news(second) == ["Red is on floor 3, so it can't reach the cake.", reset_by_other_tab]
  second.press("h")
  expect news(second)
    == ["Load the geranium.", "You can finish in 5 more transfers.", reset_by_other_tab]
  second.press("3")
  expect score(second)[0] == "1" and not second.is_visible(reset_by_other_tab)
}

test "no other tab is blamed for a game that couldn't be saved, or was tampered with" {
  tab = open_tab("/?house=2")
  is_full = each(true, false)
  if is_full {
    tab.set_storage_full(true)
    tab.press("1")
  } else {
    tab.store(:local, "progress", `{"visits":[[2,{"route":[7]}]]}`)
  }

  tab.click("Turn sound off")
  wait(1s)
  expect not tab.is_visible(reset_by_other_tab) and score(tab)[0] == if is_full { "1" } else { "0" }
}

test "an address that names no house opens the first" {
  for asked in ["0", "-4", "dog", "1000000", "99999999999999999999999"] {
    expect open_tab("/?house={asked}").texts(css("h2")) == ["No. 1 Still Warm"]
  }
}

test "a visit with no good number reopens the last house, in the Lane or the street" {
  tab = open_tab("/?lane=2")
  tab.press("2")
  for query in ["", "?lane=9", "?lane=x", "?lane=0", "?lane=-1", "?house=0"] {
    tab.visit("/{query}")
    expect tab.address() == "/?lane=2" and tab.texts(css("h2")) == ["Lane 2 Crossed Paths"]
    expect score(tab) == ["1", "8"]
  }

  tab.visit("/?house=2")
  tab.visit("/?lane=9")
  expect tab.address() == "/?house=2" and score(tab) == ["0", "3"]
}

test "a good house number wins over a lane number, and a bad one doesn't" {
  expect open_tab("/?house=3&lane=1").texts(css("h2")) == ["No. 3 Rusty Pulleys"]
  expect open_tab("/?house=0&lane=1").texts(css("h2")) == ["Lane 1 Pass It On"]
}
