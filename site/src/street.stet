// Finds a house by its number.
import ./far_houses
import ./first_houses
import ./house { House, Number }
import ./progress { Progress }

pub fn house_at(number: Number) -> House {
  claim if number > first_houses.houses.size { result.number == number and result.has_true_par() }

  first_houses.houses.get(number - 1) else far_houses.make(number)
}

// The nearest of the made-up houses that hasn't been solved.
pub fn next_far_number(progress: Progress) -> Int {
  var number = first_houses.houses.size + 1
  while progress.visit(number).best is not none { number += 1 }
  number
}

// Everyone gets the same house on the same date. Its number counts the days since 1970.
pub fn number_of_the_day(now: Moment, utc_offset_minutes: Int) -> Int {
  (now.ms() / 60_000 + utc_offset_minutes) / (24 * 60)
}
