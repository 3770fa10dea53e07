// The things that get carried.
import ./rope { Floor }

pub table Item | pounds: Size {
  keys         | 1
  bread        | 2
  fish         | 2
  cheese       | 3
  cake         | 4
  melon        | 5
  dog          | 6
  books        | 2
  geranium     | 3
  brick        | 4
  flatiron     | 7
}

pub type Place = basket | window(Floor)

// A bay is one basket and the column of windows beside it, and a parcel never leaves its bay.
// `home` is the floor that's waiting for it. A parcel with no home is only there as a weight.
pub data Parcel { item: Item, bay: Size, place: Place, home: Floor? = none }

// Whether it's at the window that's waiting for it. Hanging outside in the basket doesn't count.
pub fn Parcel.is_delivered(self) -> Bool { @home is some(floor) and @place == :window(floor) }

// The item's name at the start of a sentence.
pub fn Item.title(self) -> Text { @name[..1].upper_ascii() + @name[1..] }
