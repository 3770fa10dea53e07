import codec
import sha256
import test_tabs { css, open_tab }
import ./reading { places, score }
import ./search
import ./words

// What the picture and the controls take for granted about a house.
fn expect_playable(house: House) {
  (baskets, parcels) = (house.start.baskets, house.start.parcels)
  expect baskets.size == 5 and parcels.size <= 6 and house.top_floor() <= 7
  expect Set.of(parcels.map(parcel => parcel.item)).size == parcels.size
  is_in_street = house.address is :street(_)
  expect house.start.shared.is_empty() == is_in_street
  for parcel in parcels {
    expect parcels.count(other => other.bay == parcel.bay) <= 2
    expect not parcel.is_delivered()
    expect parcel.place is :window(floor) and floor <= house.top_floor()
    if parcel.home is some(home) {
      expect parcels.count(other => other.home == home) == 1
      if is_in_street { expect home.bay == parcel.bay }
    }
  }

  expect search.shortest_route(house.start)?.size == house.par
}

test "every one of the first hundred houses can be drawn, and solved in exactly its par" {
  for number in 1..=100 {
    house = house_at(:street(number))
    expect house.number() == number
    expect_playable(house)
  }
}

test "so can a house anywhere on the street" (number: Number) {
  expect_playable(house_at(:street(number)))
}

test "so can a house in the Lane" { expect_playable(house_at(:lane(each(1..=8)))) }

test "a far house isn't trivial, and is the same at each visit" {
  expect house_at(:street(13)) == house_at(:street(13))
    and house_at(:street(13)).start != house_at(:street(14)).start
  expect house_at(:street(999_999)).par >= 9
}

// All that a best score or a saved game depends on, in the order that a route counts the parcels.
fn plan(address: Address) -> List<Text> {
  house = house_at(address)
  baskets = house.start.baskets.map(basket => {
    "{basket.pounds} lb on {basket.floor}, stops {basket.lowest} and {basket.highest}"
  })

  parcels = house.start.parcels.map(parcel => {
    :window(floor) = parcel.place else panic("a parcel starts at a window")
    home = match parcel.home {
      some(wanted) if wanted.bay == parcel.bay => " to {wanted.floor}"
      some(wanted) => " to {wanted.floor} in bay {wanted.bay}"
      none => ""
    }

    "{parcel.item.pounds} lb {parcel.item.name} in bay {parcel.bay} from {floor}{home}"
  })

  shared = house.start.shared.map(sill => "shared on {sill.floor} in bay {sill.bay}")
  ["{house.name}, par {house.par}, friction {house.start.friction}"] + baskets + parcels + shared
}

fn fingerprint(addresses: [Address]) -> Text {
  codec.hex(sha256.sha256(addresses.flat_map(plan).join("\n")))[..16]
}

// Links, best scores and saved games all go by a house's number. If one of the next four tests
// fails, players' houses have changed under them, so mend the code and not the expected values.
test "house 13 is the one that was published" {
  expect plan(:street(13)) == [
    "Maple Terrace, par 11, friction 1",
    "2 lb on 6, stops 2 and 6",
    "2 lb on 4, stops 1 and 4",
    "4 lb on 1, stops 1 and 5",
    "4 lb on 1, stops 1 and 4",
    "4 lb on 3, stops 1 and 6",
    "2 lb fish in bay 2 from 5 to 3",
    "2 lb bread in bay 1 from 4 to 1",
    "5 lb melon in bay 4 from 6 to 1",
    "7 lb flatiron in bay 0 from 6",
    "4 lb brick in bay 3 from 4",
  ]
}

test "the set houses, and made-up ones all along the street, are the ones that were published" {
  set_time_limit(120s)
  expect fingerprint(List.filled_by(12, i => :street(1 + i))) == "ba30fbc63e501aaf"
  expect fingerprint(List.filled_by(488, i => :street(13 + i))) == "9d86d485f00783f1"

  // These are the houses of the day for 2027.
  expect fingerprint(List.filled_by(365, i => :street(20_819 + i))) == "069812b4d126b358"
  expect fingerprint(List.filled_by(111, i => :street(9009 * (i + 1)))) == "c27b4ab3772b9cf5"
}

test "so are the Lane's" {
  expect fingerprint(List.filled_by(8, i => :lane(1 + i))) == "36f3e95bae06e1b6"
}

// The page runs as JavaScript, and the tests above don't.
test "the page makes up the same houses" with test_tabs {
  for number in [13, 20_827, 999_999] {
    (house, tab) = (house_at(:street(number)), open_tab("/?house={number}"))
    expect tab.texts(css("h2")) == ["No. {number} {house.name}"]
    expect score(tab) == ["0", "{house.par}"]
    expect tab.attribute(css(".stage svg"), "aria-label") == words.describe(house.start)
    expect places(tab) == house.start.parcels.map(it => words.whereabouts(house.start, it))
    expect tab.texts(css(".about span")) == house.start.parcels.map(it => "{it.item.title()},")
  }
}

test "the house of the day changes at the player's midnight" {
  // This is 02:00 UTC on January 9, 2027, which is still January 8 in New York.
  now = Moment.checked_from_ms(1_799_460_000_000) else panic("that's a valid time")
  expect number_of_the_day(now, 0) == 20827 and number_of_the_day(now, -300) == 20826
}
