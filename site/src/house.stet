// One puzzle, as a house on the street or in the Lane.
import ./building { Building }
import ./rope { Floor }
import ./search

// Every house has these baskets, from left to right.
pub table Color | label: Str {
  red           | "Red"
  yellow        | "Yellow"
  green         | "Green"
  blue          | "Blue"
  violet        | "Violet"
}

pub const lane_length = 8

pub type Number = Int where 1 <= it <= 999_999
pub type LaneNumber = Int where 1 <= it <= lane_length

// The street and the Lane each have a house 1.
pub type Address = street(Number) | lane(LaneNumber)

pub fn Address.link(self) -> Href {
  match self {
    :street(number) => "?house={number}"
    :lane(number) => "?lane={number}"
  }
}

// The house after this one, unless it's the last.
pub fn Address.next(self) -> Address? {
  match self {
    :street(number) => :street(try Number.of(number + 1))
    :lane(number) => :lane(try LaneNumber.of(number + 1))
  }
}

// `par` is the fewest transfers that deliver everything.
pub data House { address: Address, name: Text, story: Text, start: Building, par: Int }

pub fn House.number(self) -> Int {
  match @address {
    :street(number) => number
    :lane(number) => number
  }
}

// The house can be solved in its par, and in no fewer transfers.
pub spec fn House.has_true_par(self) -> Bool { search.is_fewest(@start, @par) }

pub fn House.top_floor(self) -> Floor {
  @start.baskets.map(basket => basket.highest).max() else panic("a house has baskets")
}

// The most transfers that still earn two stars, which is half as many again as par.
pub fn House.two_star_limit(self) -> Int { @par + @par.ceil_div(2) }

pub fn House.stars(self, transfers: Int) -> Int {
  claim 1 <= result <= 3
  claim (result == 3) == (transfers <= @par)
  claim if @par >= 0 { (result >= 2) == (2 * transfers <= 3 * @par + 1) }

  if transfers <= @par { 3 } else if transfers <= @two_star_limit() { 2 } else { 1 }
}
