import test_tabs { open_tab, role, wait }
import ./playing { play, press_keys }
import ./reading { basket_floors, places, score }

with test_tabs

test "an unfinished game is there on the next visit, and can still be undone" {
  tab = open_tab("/?house=2")
  play(tab, "keys brick")
  tab.visit("/")
  expect tab.address() == "/?house=2" and score(tab) == ["2", "3"]
  expect basket_floors(tab) == [2.0, 5.0, 3.0, 5.0, 1.0]
  tab.click("Undo")
  tab.reload()
  expect score(tab) == ["1", "3"] and basket_floors(tab) == [2.0, 4.0, 2.0, 3.0, 5.0]
}

test "a slow win earns fewer stars, and only a better one replaces it" {
  set_time_limit(120s)
  tab = open_tab("/?house=2")
  play(tab, "keys keys keys brick keys")
  expect tab.is_visible(role(:img, "2 of 3 stars"))
  expect tab.is_visible("5 transfers. It can be done in 3.") and score(tab) == ["5", "3", "5"]
  tab.click("Restart")
  play(tab, "keys brick keys")
  tab.click("Restart")
  play(tab, "keys keys keys keys keys brick keys")
  expect tab.is_visible(role(:img, "1 of 3 stars")) and score(tab) == ["7", "3", "3"]
}

test "a win that's undone keeps its score through a reload, and can be won again" {
  tab = open_tab("/?house=1")
  press_keys(tab, "1 1 z")
  tab.reload()
  expect score(tab) == ["1", "2", "2"]
  tab.press("1")
  wait(3s)
  expect tab.is_visible("All delivered!") and score(tab) == ["2", "2", "2"]
}

test "the sound stays off once it has been turned off" {
  tab = open_tab("/")
  tab.click("Turn sound off")
  tab.reload()
  play(tab, "bread bread")
  expect tab.is_visible("Turn sound on") and tab.is_visible("All delivered!")
}

test "the game can be played when nothing can be saved" {
  tab = open_tab("/")
  tab.set_storage_full(true)
  play(tab, "bread bread")
  expect tab.is_visible("All delivered!")
}

test "a saved game that has been tampered with is played as far as the rules allow" {
  tab = open_tab("/?house=2")
  tab.store(:local, "progress", `{"visits":[[2,{"route":[0,7,1]}]],"last_house":2}`)
  tab.reload()
  expect score(tab) == ["1", "3"]
}

test "one bad saved entry doesn't take the good ones with it, then or at the next save" {
  tab = open_tab("/?house=1")
  tab.store(:local, "progress", `{"visits":[[1,{"best":2}],[2,{"best":-1}]],"last_house":2}`)
  tab.visit("/")
  expect tab.address() == "/?house=2" and score(tab) == ["0", "3"]
  tab.click("Turn sound off")
  tab.press("1")
  tab.visit("/?house=1")
  expect score(tab) == ["0", "2", "2"]
}

test "saved text that can't be read at all is set aside, and isn't written over" {
  text = each(`{"visits":[[1,{"best":2}]`, `{"visits":[[1,{"best":2}]],"visits":[]}`)
  tab = open_tab("/")
  tab.store(:local, "progress", text)
  tab.reload()
  tab.click("Turn sound off")
  expect score(tab) == ["0", "2"] and tab.stored(:local, "progress.unread") == text
}

test "a game that was saved before there was a Lane opens as it was left" {
  tab = open_tab("/?house=1")
  tab.store(
    :local,
    "progress",
    `{"visits":[[12,{"route":[0,2]}]],"last_house":12,"warns_of_dead_ends":true,"has_sound":true}`,
  )

  tab.visit("/")
  expect tab.address() == "/?house=12" and score(tab) == ["2", "20"]
  expect basket_floors(tab) == [4.0, 6.0, 3.0, 5.0, 2.0]
  expect places(tab)[0] == "In Red, wanted on floor 4"
  expect places(tab)[2] == "In Green, wanted on floor 3"
  tab.press("1")
  expect places(tab)[0] == "Delivered to floor 4"
}
