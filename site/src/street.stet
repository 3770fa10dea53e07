// Finds a house by its number.
import ./far_houses
import ./first_houses
import ./house { House, Number }

pub fn house_at(number: Number) -> House {
  first_houses.houses.get(number - 1) else far_houses.make(number)
}
