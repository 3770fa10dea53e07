// Finds a house by its address.
import ./far_houses
import ./first_houses
import ./house { Address, House, Number }
import ./lane_houses
import ./progress { Progress }

pub fn house_at(address: Address) -> House {
  claim if address is :street(number) and number > first_houses.houses.size {
    result.address == address and result.has_true_par()
  }

  match address {
    :street(number) => first_houses.houses.get(number - 1) else far_houses.make(number)
    :lane(number) => lane_houses.houses[number - 1]
  }
}

// The nearest of the made-up houses that hasn't been solved.
pub fn next_far_number(progress: Progress) -> Int {
  var number = first_houses.houses.size + 1
  while Number.of(number) is some(far) and progress.visit(:street(far)).best is not none {
    number += 1
  }

  number
}

// Everyone gets the same house on the same date. Its number counts the days since 1970.
pub fn number_of_the_day(now: Moment, utc_offset_minutes: Int) -> Int {
  (now.ms() / 60_000 + utc_offset_minutes) / (24 * 60)
}
