import test_tabs { css, open_tab, role, wait }
import ./opening { bread_at_shared_window }
import ./playing { press_keys }
import ./reading { floor_of, places, score }

with test_tabs

const menu_item = "[role=menuitem]"

test "picking a parcel with two transfers offers both, with their forecasts, and makes neither" {
  tab = bread_at_shared_window()
  match each("click", "double click", "key") {
    "click" => tab.click(css(".parcel.bread"))
    "double click" => tab.double_click(css(".parcel.bread"))
    else => tab.press("1")
  }

  expect tab.texts(css("{menu_item} b"))
    == ["Load the bread into Yellow", "Load the bread into Green"]
  expect tab.texts(css("{menu_item} small"))
    == ["No basket moves.", "Yellow rises to 5, Green sinks to 1."]
  expect tab.count(css(".forecast")) == 0
  tab.press("escape")
  expect tab.count(css(menu_item)) == 0 and score(tab) == ["2", "4"]
}

test "pressing its key again, or Enter, picks neither" {
  tab = bread_at_shared_window()
  press_keys(tab, "1 1 enter")
  expect score(tab) == ["2", "4"]
}

test "either can be chosen in the menu, by pointer, touch or keyboard" {
  (way, place) = each((1, "In Yellow, wanted at Green 1"), (2, "In Green, wanted at Green 1"))
  means = each("pointer", "touch", "keyboard")
  tab = bread_at_shared_window(has_touch: means == "touch")
  item = css("{menu_item}:nth-child({way})")
  match means {
    "pointer" => for target in [css(".parcel.bread"), item] { tab.click(target) }
    "touch" => for target in [css(".parcel.bread"), item] { tab.tap(target) }
    else => {
      tab.press("1")
      for _ in 0..way { tab.press("down") }
      tab.press("enter")
    }
  }

  expect places(tab) == [place] and score(tab) == ["3", "4"]
  tab.press("z")
  expect score(tab) == ["2", "4"]
}

test "each choice draws its own forecast, in the menu and in the list" {
  tab = bread_at_shared_window()
  is_menu = each(true, false)
  if is_menu { tab.press("1") }
  ways = if is_menu { menu_item } else { "li button" }
  for point in [true, false] {
    (yellow, green) = (css("{ways}:nth-child(1)"), css("{ways}:nth-child(2)"))
    if point { tab.hover(green) } else { tab.focus(green) }
    expect floor_of(tab, ".forecast.tint-yellow") == 5.0
    expect floor_of(tab, ".forecast.tint-green") == 1.0 and tab.count(css(".forecast")) == 2
    if point { tab.hover(yellow) } else { tab.focus(yellow) }
    expect tab.count(css(".forecast")) == 0
  }

  expect score(tab) == ["2", "4"]
}

test "a choice in the list says its forecast too" {
  tab = bread_at_shared_window()
  tab.hover("Load the bread into Yellow")
  wait(1s)
  expect tab.texts(role(:tooltip)) == ["No basket moves."]
}

test "the menu closes when another tab plays on" {
  tab = bread_at_shared_window()
  tab.press("1")
  open_tab("/?lane=1").click("Load the bread into Green")
  wait(1s)
  expect tab.count(css(menu_item)) == 0 and score(tab) == ["3", "4"]
}

test "random clicks and reloads don't break a house with shared windows" {
  set_time_limit(120s)
  tab = bread_at_shared_window()
  tab.set_frame_rate(4)
  tab.press("1")
  tab.run_random_steps(60)
}
