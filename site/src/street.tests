import ./search

// What the picture and the controls take for granted about a house.
fn expect_playable(house: House) {
  (baskets, parcels) = (house.start.baskets, house.start.parcels)
  expect baskets.size == 5 and parcels.size <= 6 and house.top_floor() <= 7
  expect Set.of(parcels.map(parcel => parcel.item)).size == parcels.size
  for parcel in parcels {
    expect parcels.count(other => other.bay == parcel.bay) <= 2
    expect not parcel.is_delivered()
    expect parcel.place is :window(floor) and floor <= house.top_floor()
    if parcel.home is not none {
      expect parcels.count(other => other.bay == parcel.bay and other.home == parcel.home) == 1
    }
  }

  expect search.shortest_route(house.start)?.size == house.par
}

test "every one of the first hundred houses can be drawn, and solved in exactly its par" {
  for number in 1..=100 {
    house = house_at(number)
    expect house.number == number
    expect_playable(house)
  }
}

test "so can a house anywhere on the street" (number: Number) { expect_playable(house_at(number)) }

test "a far house isn't trivial, and is the same at each visit" {
  expect house_at(13) == house_at(13) and house_at(13).start != house_at(14).start
  expect house_at(999_999).par >= 9
}

test "the house of the day changes at the player's midnight" {
  // This is 02:00 UTC on January 9, 2027, which is still January 8 in New York.
  now = Moment.checked_from_ms(1_799_460_000_000) else panic("that's a valid time")
  expect number_of_the_day(now, 0) == 20827 and number_of_the_day(now, -300) == 20826
}
