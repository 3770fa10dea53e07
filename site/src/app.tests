import test_tabs { css, open_tab, role, wait }
import ./playing { play, press_buttons }
import ./reading { basket_floors, drawn_rope, floor_of, loop_floors, places, position, score }

with test_tabs

test "the first house is drawn with its baskets, their weights and the friction" {
  tab = open_tab("/")
  expect basket_floors(tab) == [4.0, 3.0, 5.0, 3.0, 2.0]
  expect tab.texts(css(".pounds")) == ["2 lb", "3 lb", "3 lb", "2 lb", "3 lb"]
  expect tab.texts(css(".floor-number")) == ["1", "2", "3", "4", "5"]
  expect tab.texts(css(".sign")) == ["Friction: 1 lb"]

  // Each loop is 84 units deep at the top floor, and the baskets are 8 floors below that in all.
  expect drawn_rope(tab) == 2.0 * (5.0 * 84.0 + 8.0 * 104.0)
}

test "the stops are drawn at the ends of a basket's travel" {
  tab = open_tab("/")

  // Yellow runs from floor 2 to floor 4, whose sills are at -146 and -354.
  expect tab.attribute(css(".track.tint-yellow .stop:nth-child(2)"), "y") == "-441"
  expect tab.attribute(css(".track.tint-yellow .stop:nth-child(3)"), "y") == "-116"
}

test "the bread rides down to the neighbor who wants it, and every other basket rises" {
  tab = open_tab("/")
  expect floor_of(tab, ".parcel.bread") == 5.0 and floor_of(tab, ".wants-bread") == 1.0
  tab.click(css(".parcel.bread"))
  wait(3s)
  expect basket_floors(tab) == [5.0, 4.0, 1.0, 4.0, 3.0] and loop_floors(tab) == basket_floors(tab)
  expect tab.texts(css(".pounds")) == ["2 lb", "3 lb", "5 lb", "2 lb", "3 lb"]
  expect floor_of(tab, ".parcel.bread") == 1.0 and tab.count(css(".happy")) == 0
  tab.click(css(".parcel.bread"))
  wait(3s)
  expect tab.count(css(".happy")) == 1
}

test "the rope that's drawn has the same length in every frame" {
  tab = open_tab("/")
  length = drawn_rope(tab)
  always(
    () => (drawn_rope(tab) - length).abs() < 0.01,
    () => {
      tab.click(css(".parcel.bread"))
      wait(600ms)
      expect 4.0 < basket_floors(tab)[2] < 5.0
      wait(3s)
    },
  )
}

test "pointing at a parcel shows where the baskets would go, and moves nothing" {
  tab = open_tab("/?house=2")
  tab.hover(css(".parcel.brick"))
  expect tab.count(css(".forecast")) == 4
  foreseen =
    ["yellow", "green", "blue", "violet"].map(color => floor_of(tab, ".forecast.tint-{color}"))
  expect foreseen == [5.0, 3.0, 5.0, 1.0] and basket_floors(tab) == [2.0, 4.0, 2.0, 3.0, 5.0]
  expect tab.attribute(css(".forecast.tint-violet .arrow"), "d") == "M-11 8 L0 20 L11 8"
  expect tab.attribute(css(".forecast.tint-blue .arrow"), "d") == "M-11 20 L0 8 L11 20"
  tab.hover(css("h2"))
  expect tab.count(css(".forecast")) == 0
  tab.focus("Load the brick")
  expect tab.count(css(".forecast")) == 4
}

test "dragging a parcel to its basket loads it too" {
  tab = open_tab("/")
  tab.drag(css(".parcel.bread"), css(".track.tint-green"))
  expect tab.texts(css(".tint-green .pounds")) == ["5 lb"]
}

test "parcels and neighbors are drawn in their own bays, with the right weights" {
  tab = open_tab("/?house=5")

  // Yellow's windows are centered at x = 268, and its basket at 351. Blue's are 344 to the right.
  expect position(tab, ".parcel.cheese").0 == 288.0 and position(tab, ".parcel.fish").0 == 248.0
  expect position(tab, ".parcel.brick").0 == 632.0
  expect position(tab, ".wants-cheese").0 == 268.0 and floor_of(tab, ".wants-cheese") == 1.0
  expect position(tab, ".wants-fish").0 == 268.0 and floor_of(tab, ".wants-fish") == 2.0
  expect tab.count(css(".neighbor")) == 2 and tab.texts(css(".weight")) == ["3 lb", "2 lb", "4 lb"]
  expect tab.count(css(".wants-fish .art-fish")) == 1
    and tab.count(css(".parcel.fish .art-fish")) == 1
  expect tab.count(css(".happy")) == 0
  expect places(tab)[2] == "On floor 5, just a weight"
  play(tab, "fish")
  expect position(tab, ".parcel.fish").0 == 351.0
  expect floor_of(tab, ".parcel.fish") == basket_floors(tab)[1]
}

test "the README's example works as it's shown" {
  tab = open_tab("/?house=2")
  start = [2.0, 4.0, 2.0, 3.0, 5.0]
  expect places(tab)[0] == "On floor 3, wanted on floor 5" and basket_floors(tab) == start
  play(tab, "brick")
  expect basket_floors(tab)[3] == 5.0
  press_buttons(tab, ["Back up 1"])
  play(tab, "keys")
  expect tab.texts(css(".tint-blue .pounds")) == ["2 lb"] and basket_floors(tab) == start
  play(tab, "brick")
  expect tab.texts(css(".tint-violet .pounds")) == ["6 lb"]
    and basket_floors(tab)[3..] == [5.0, 1.0]
  play(tab, "keys")
  expect tab.is_visible("All delivered!") and tab.is_visible(role(:img, "3 of 3 stars"))
  expect score(tab) == ["3", "3", "3"]
}

test "bread, keys and the dog all reach their own floors" {
  tab = open_tab("/?house=4")
  play(tab, "bread bread keys dog dog")
  expect tab.count(css(".happy")) == 2 and not tab.is_visible("All delivered!")
  play(tab, "keys")
  expect ["bread", "keys", "dog"].map(item => floor_of(tab, ".parcel.{item}")) == [3.0, 2.0, 1.0]
  expect tab.is_visible("All delivered!") and score(tab) == ["6", "6", "6"]
}

test "leaving for another house in the middle of a move draws the new one at rest" {
  tab = open_tab("/")
  tab.click("Houses")
  tab.click(css("nav a:nth-child(12)"))
  tab.click("Hint")
  tab.click("Load the dog")
  tab.press("2")
  wait(400ms)
  tab.back()
  wait(3s)
  expect basket_floors(tab) == [4.0, 3.0, 5.0, 3.0, 2.0] and tab.count(css(".parcel")) == 1
}

test "random clicks and reloads don't break the page" {
  set_time_limit(120s)
  tab = open_tab("/?house=7")
  tab.set_frame_rate(4)
  tab.run_random_steps(80)
}
