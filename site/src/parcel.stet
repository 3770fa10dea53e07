// The things that get carried.
import ./rope { Floor }

pub table Item | pounds: Size {
  keys         | 1
  bread        | 2
  fish         | 2
  cheese       | 3
  cake         | 4
  melon        | 5
  dog          | 6
  books        | 2
  geranium     | 3
  brick        | 4
  flatiron     | 7
}

pub type Place = basket | window(Floor)

// One particular window. A bay is one basket and the column of windows on its left.
pub data Sill { bay: Size, floor: Floor }

// `home` is the window that's waiting for it. A parcel with no home is only there as a weight.
pub data Parcel { item: Item, bay: Size, place: Place, home: Sill? = none }

pub fn Parcel.is_at(self, sill: Sill) -> Bool { @bay == sill.bay and @place == :window(sill.floor) }

// Whether it's at the window that's waiting for it. Hanging outside in the basket doesn't count.
pub fn Parcel.is_delivered(self) -> Bool { @home is some(sill) and @is_at(sill) }

// The item's name at the start of a sentence.
pub fn Item.title(self) -> Text { capitalized(@name) }

pub fn capitalized(text: Str) -> Text { text[..1].upper_ascii() + text[1..] }
