import test_tabs { css, open_tab, role, wait }
import ./opening { open_almost_won }
import ./playing { follow_hints, play, press_keys }
import ./reading { basket_floors, news, places, score }

with test_tabs

test "a win leads to the next house, and Back returns" {
  tab = open_tab("/")
  play(tab, "bread bread")
  tab.click("Next house")
  expect tab.address() == "/?house=2" and tab.texts(css("h2")) == ["No. 2 Locked Out"]
  expect score(tab) == ["0", "3"] and tab.is_disabled("Undo")
  tab.back()
  expect tab.texts(css("h2")) == ["No. 1 Still Warm"] and score(tab) == ["0", "2", "2"]
}

test "a parcel that isn't level with its basket stays where it is, and says why" {
  tab = open_tab("/?house=3")
  play(tab, "cake")
  expect news(tab) == ["Red is on floor 3, so it can't reach the cake."]
  expect score(tab) == ["0", "5"] and basket_floors(tab) == [3.0, 2.0, 3.0, 3.0, 5.0]
  expect tab.count(css(".ready")) == 1 and tab.count(css(".ready.geranium")) == 1
}

test "an unfinished game is there on the next visit, and can still be undone" {
  tab = open_tab("/?house=2")
  play(tab, "keys brick")
  tab.visit("/")
  expect tab.address() == "/?house=2" and score(tab) == ["2", "3"]
  expect basket_floors(tab) == [2.0, 5.0, 3.0, 5.0, 1.0]
  tab.click("Undo")
  tab.reload()
  expect score(tab) == ["1", "3"] and basket_floors(tab) == [2.0, 4.0, 2.0, 3.0, 5.0]
}

test "a slow win earns fewer stars, and only a better one replaces it" {
  set_time_limit(120s)
  tab = open_tab("/?house=2")
  play(tab, "keys keys keys brick keys")
  expect tab.is_visible(role(:img, "2 of 3 stars"))
  expect tab.is_visible("5 transfers. It can be done in 3.") and score(tab) == ["5", "3", "5"]
  tab.click("Restart")
  play(tab, "keys brick keys")
  tab.click("Restart")
  play(tab, "keys keys keys keys keys brick keys")
  expect tab.is_visible(role(:img, "1 of 3 stars")) and score(tab) == ["7", "3", "3"]
}

test "a win that's undone keeps its score through a reload, and can be won again" {
  tab = open_tab("/?house=1")
  press_keys(tab, "1 1 z")
  tab.reload()
  expect score(tab) == ["1", "2", "2"]
  tab.press("1")
  wait(3s)
  expect tab.is_visible("All delivered!") and score(tab) == ["2", "2", "2"]
}

test "two tabs keep each other's scores" {
  (first, second) = (open_tab("/?house=1"), open_tab("/?house=2"))
  play(first, "bread")
  play(second, "keys brick")
  play(first, "bread")
  play(second, "keys")
  first.visit("/?house=2")
  second.visit("/?house=1")
  expect score(first) == ["0", "3", "3"] and score(second) == ["0", "2", "2"]
}

test "a tab that was left open doesn't save its old game over another tab's" {
  set_time_limit(120s)
  (forgotten, playing) = (open_tab("/?house=4"), open_tab("/?house=4"))
  play(playing, "bread bread keys dog")
  playing.close()
  play(forgotten, "dog")
  forgotten.reload()
  expect score(forgotten) == ["5", "6"]
}

const cleared = "This game was won or started over in another tab, and Undo brings it back."

test "a tab says why its game has gone, when another tab wins it or starts it over" {
  set_time_limit(120s)
  (first, second) = (open_tab("/?house=7"), open_tab("/?house=7"))
  for tab in [first, second] { tab.set_frame_rate(4) }
  press_keys(first, "1 2 4 5 3 4 5 d")
  wait(10s)
  expect first.is_visible("All delivered!") and score(first) == ["10", "10", "10"]
  expect score(second) == ["0", "10", "10"] and news(second) == [cleared]
  expect not first.is_visible(cleared)
  second.click("Undo")
  wait(1s)
  for tab in [first, second] { expect score(tab)[0] == "7" and not tab.is_visible(cleared) }
  first.click("Restart")
  wait(1s)
  expect second.is_visible(cleared) and not first.is_visible(cleared)
}

test "no other tab is blamed for a game that couldn't be saved, or was tampered with" {
  tab = open_tab("/?house=2")
  is_full = each(true, false)
  if is_full {
    tab.set_storage_full(true)
    tab.press("1")
  } else {
    tab.store(:local, "progress", `{"visits":[[2,{"route":[7]}]]}`)
  }

  tab.click("Turn sound off")
  wait(1s)
  expect not tab.is_visible(cleared) and score(tab)[0] == if is_full { "1" } else { "0" }
}

test "an address that names no house opens the first" {
  for asked in ["0", "-4", "dog", "1000000", "99999999999999999999999"] {
    expect open_tab("/?house={asked}").texts(css("h2")) == ["No. 1 Still Warm"]
  }
}

test "a saved game that has been tampered with is played as far as the rules allow" {
  tab = open_tab("/?house=2")
  tab.store(:local, "progress", `{"visits":[[2,{"route":[0,7,1]}]],"last_house":2}`)
  tab.reload()
  expect score(tab) == ["1", "3"]
}

test "one bad saved entry doesn't take the good ones with it, then or at the next save" {
  tab = open_tab("/?house=1")
  tab.store(:local, "progress", `{"visits":[[1,{"best":2}],[2,{"best":-1}]],"last_house":2}`)
  tab.visit("/")
  expect tab.address() == "/?house=2" and score(tab) == ["0", "3"]
  tab.click("Turn sound off")
  tab.press("1")
  tab.visit("/?house=1")
  expect score(tab) == ["0", "2", "2"]
}

test "saved text that can't be read at all is set aside, and isn't written over" {
  text = each(`{"visits":[[1,{"best":2}]`, `{"visits":[[1,{"best":2}]],"visits":[]}`)
  tab = open_tab("/")
  tab.store(:local, "progress", text)
  tab.reload()
  tab.click("Turn sound off")
  expect score(tab) == ["0", "2"] and tab.stored(:local, "progress.unread") == text
}

test "the sound stays off once it has been turned off" {
  tab = open_tab("/")
  tab.click("Turn sound off")
  tab.reload()
  play(tab, "bread bread")
  expect tab.is_visible("Turn sound on") and tab.is_visible("All delivered!")
}

test "a visit with no good number reopens the last house, in the Lane or the street" {
  tab = open_tab("/?lane=2")
  tab.press("2")
  for query in ["", "?lane=9", "?lane=x", "?lane=0", "?lane=-1", "?house=0"] {
    tab.visit("/{query}")
    expect tab.address() == "/?lane=2" and tab.texts(css("h2")) == ["Lane 2 Crossed Paths"]
    expect score(tab) == ["1", "8"]
  }

  tab.visit("/?house=2")
  tab.visit("/?lane=9")
  expect tab.address() == "/?house=2" and score(tab) == ["0", "3"]
}

test "a good house number wins over a lane number, and a bad one doesn't" {
  expect open_tab("/?house=3&lane=1").texts(css("h2")) == ["No. 3 Rusty Pulleys"]
  expect open_tab("/?house=0&lane=1").texts(css("h2")) == ["Lane 1 Pass It On"]
}

test "a game that was saved before there was a Lane opens as it was left" {
  tab = open_tab("/?house=1")
  tab.store(
    :local,
    "progress",
    `{"visits":[[12,{"route":[0,2]}]],"last_house":12,"warns_of_dead_ends":true,"has_sound":true}`,
  )

  tab.visit("/")
  expect tab.address() == "/?house=12" and score(tab) == ["2", "20"]
  expect basket_floors(tab) == [4.0, 6.0, 3.0, 5.0, 2.0]
  expect places(tab)[0] == "In Red, wanted on floor 4"
  expect places(tab)[2] == "In Green, wanted on floor 3"
  tab.press("1")
  expect places(tab)[0] == "Delivered to floor 4"
}

test "Next house goes along the Lane, and after the eighth there's the map" {
  set_time_limit(120s)
  (number, way_on) = each((3, "Next house"), (8, "Back to the map"))
  (tab, winning) = open_almost_won(:lane(number))
  tab.press("{winning.at + 1}")
  wait(5s)
  expect tab.is_focused(way_on) and tab.count(css(".victory .primary")) == 1
  tab.click(way_on)
  expect tab.address() == if number == 3 { "/?lane=4" } else { "/?lane=8" }
  expect tab.is_visible("The Lane") == (number == 8)
}

test "a win in house 12 offers the Lane as well as house 13, and both fit a phone" {
  set_time_limit(120s)
  (way_on, address) = each(("Next house", "/?house=13"), ("Try the Lane", "/?lane=1"))
  (tab, _) = open_almost_won(:street(12))
  tab.resize(390, 800)
  tab.press("d")
  wait(3s)
  expect tab.texts(css(".victory a")) == ["Next house", "Try the Lane"]
  expect tab.is_focused("Next house")
  expect tab.bounding_boxes(css("button, a")).all(box => box.y + box.height <= 800.0)
  tab.click(way_on)
  expect tab.address() == address
}

test "the houses on either side of it offer just the next" {
  (tab, _) = open_almost_won(:street(each(11, 13)))
  tab.press("d")
  wait(3s)
  expect tab.texts(css(".victory a")) == ["Next house"]
}

test "the hints win the street's last house in par, and nothing leads on from it" {
  set_time_limit(120s)
  tab = open_tab("/?house=999999")
  tab.set_frame_rate(4)
  expect tab.texts(css("h2")) == ["No. 999999 Maple Court"]
  follow_hints(tab, 9)
  expect tab.is_visible("All delivered!") and score(tab) == ["9", "9", "9"]
  expect tab.count(css(".victory a, .victory button")) == 0
}
