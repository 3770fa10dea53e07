// Which transfer a player makes, and the number that stands for it in a saved game.

// A position in a building's list of parcels.
pub type Index = Int where it >= 0

// A parcel goes between the basket and a window of its own bay, unless it `crosses`. Then it goes
// from a basket to the shared window on its right, or from such a window to the basket on its left.
pub data Move { at: Index, crosses: Bool = false }

// Games were saved as lists of parcels before any could cross, so the crossings are the negatives.
pub fn Move.code(self) -> Int {
  claim Move.from_code(result) == self

  if @crosses { -1 - @at } else { @at }
}

pub fn Move.from_code(code: Int) -> Move {
  claim if code >= 0 { result.at == code and not result.crosses }

  if code < 0 { Move { at: -1 - code, crosses: true } } else { Move { at: code } }
}
