// How a set house is written, in the street or in the Lane.
//
// Its Building takes five baskets from left to right, then its parcels in the order of their keys,
// then its friction, and in the Lane its shared windows. The tests check its par by a search.
import ./house { Color }
import ./parcel { Item, Parcel, Sill }
import ./rope { Basket, Floor }

// `pounds` is what it weighs when it's empty. The lower stop comes first.
pub fn basket(pounds: Size, floor: Floor, stops: (Floor, Floor)) -> Basket {
  Basket { pounds, floor, lowest: stops.0, highest: stops.1 }
}

// The window on the left of that color's basket.
pub fn window(color: Color, floor: Floor) -> Sill { Sill { bay: Int(color), floor } }

// One that has nowhere to go is only a weight.
pub fn parcel(item: Item, from: Sill, to: Sill? = none) -> Parcel {
  Parcel { item, bay: from.bay, place: :window(from.floor), home: to }
}
