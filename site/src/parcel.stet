// The things that get carried.
import ./rope { Floor }

pub table Item | label: Str | pounds: Size {
  keys         | "keys"     | 1
  bread        | "bread"    | 2
  fish         | "fish"     | 2
  cheese       | "cheese"   | 3
  cake         | "cake"     | 4
  melon        | "melon"    | 5
  dog          | "dog"      | 6
  books        | "books"    | 2
  geranium     | "geranium" | 3
  brick        | "brick"    | 4
  flatiron     | "flatiron" | 7
}

pub type Place = basket | window(Floor)

// A bay is one basket and the column of windows beside it, and a parcel never leaves its bay.
// `home` is the floor that's waiting for it. A parcel with no home is only there as a weight.
pub data Parcel { item: Item, bay: Size, place: Place, home: Floor? = none }

// Whether it's at the window that's waiting for it. Hanging outside in the basket doesn't count.
pub fn Parcel.is_delivered(self) -> Bool { @home is some(floor) and @place == :window(floor) }
