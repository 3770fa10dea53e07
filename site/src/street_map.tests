import test_tabs { css, open_blank_tab, open_tab, wait }
import ./opening { save }
import ./playing { play }
import ./progress { Visit }
import ./reading { score }

with test_tabs

test "the street shows the stars that each house has earned, and opens the one that's chosen" {
  tab = open_tab("/")
  play(tab, "bread bread")
  tab.click("Next house")
  play(tab, "keys keys keys brick keys")
  tab.click("Houses")
  expect tab.texts(css(".total")) == ["5 of 36 stars", "0 of 24 stars"]
    and tab.count(css("svg.lit")) == 2
  for (number, stars) in [(1, 3), (2, 2), (3, 0)] {
    expect tab.attribute(css("dialog > nav a:nth-child({number}) .stars"), "aria-label")
      == "{stars} of 3 stars"
  }

  tab.click(css("dialog > nav a:nth-child(4)"))
  expect tab.texts(css("h2")) == ["No. 4 A Small Dog"] and score(tab) == ["0", "6"]
}

test "choosing the house that's open keeps its game" {
  tab = open_tab("/?house=2")
  play(tab, "keys")
  tab.click("Houses")
  tab.click(css("nav a[aria-current]"))
  expect tab.count(css("dialog")) == 0 and score(tab) == ["1", "3"]
}

test "it keeps the history too, though the link that opened the house had more in it" {
  tab = open_tab("/?house=2&from=mail")
  play(tab, "keys brick")
  tab.click("Restart")
  tab.click("Houses")
  tab.click(css("nav a[aria-current]"))
  tab.press("z")
  expect score(tab) == ["2", "3"]
}

test "walking on leads to the first far house that isn't solved" {
  tab = open_tab("/")
  save(tab, [(:street(13), Visit { best: 20 }), (:street(14), Visit { route: [0] })])
  tab.click("Houses")
  tab.click("Walk on to No. 14")
  expect tab.texts(css("h2 small")) == ["No. 14"]
}

test "today's house is a different one tomorrow" {
  tab = open_tab("/")
  tab.click("Houses")
  tab.click("Today's house")
  today = tab.address()
  wait(24h)
  tab.click("Houses")
  tab.click("Today's house")
  expect tab.address() != today and score(tab)[0] == "0"
}

test "today's house goes by the player's own date" {
  // It's 09:00 UTC on March 1, 2027, which is still February 28 in Honolulu.
  (zone, number) = each(("Asia/Tokyo", 20_878), ("Pacific/Honolulu", 20_877))
  tab = open_blank_tab()
  tab.set_time_zone(zone)
  tab.visit("/")
  tab.click("Houses")
  tab.click("Today's house")
  expect tab.address() == "/?house={number}"
}

test "the map shows the Lane with its own stars, and opens its houses" {
  tab = open_tab("/")
  save(tab, [(:lane(1), Visit { best: 6 }), (:lane(8), Visit { best: 22 })])
  tab.click("Houses")
  expect tab.texts(css(".total")) == ["0 of 36 stars", "5 of 24 stars"]
  expect tab.count(css(".lane a")) == 8 and tab.count(css(".lane [aria-current]")) == 0
  tab.click(css(".lane a:nth-child(1)"))
  expect tab.address() == "/?lane=1" and score(tab) == ["0", "4", "6"]
  tab.click("Houses")
  expect tab.texts(css("[aria-current] b")) == ["1. Pass It On"]
  expect tab.is_focused(css(".lane [aria-current]"))
}
