// A building's baskets and parcels, and the one move that a player can make.
import ./parcel { Parcel }
import ./rope { Basket, Friction, Pull }

// The parcel is at a window, and its basket is at another floor.
pub data NotLevel {}

// Only this file can make or change a Building, so these claims hold for any that the page shows.
pub type Building {
  pub readonly baskets: List<Basket>,
  pub readonly parcels: List<Parcel>,
  pub readonly friction: Friction,
  empty_pounds: List<Size>,
  rope_length: Int,
}
  claim rope.hanging_rope(@baskets) == @rope_length
  claim rope.is_at_rest(@baskets, @friction)
  claim every parcel in @parcels { parcel.bay < @baskets.size }
  // A basket weighs what it does when it's empty, plus the parcels that are in it.
  claim @empty_pounds.size == @baskets.size
    and every bay, basket in @baskets { basket.pounds == @empty_pounds[bay] + load(@parcels, bay) }

spec fn load(parcels: [Parcel], bay: Int) -> Int {
  parcels.sum(parcel => if parcel.bay == bay and parcel.place is :basket {
    parcel.item.pounds
  } else {
    0
  })
}

// The baskets are given empty, and the parcels at their windows. The rope is left to settle.
pub fn Building.new(
  take baskets: List<Basket>,
  take parcels: List<Parcel>,
  friction: Friction,
) -> Building {
  require parcels.all(parcel => parcel.bay < baskets.size and parcel.place is :window(_))
  claim result.parcels == old parcels and result.friction == friction
  claim rope.only_floors_differ(old baskets, result.baskets)
  claim rope.hanging_rope(result.baskets) == rope.hanging_rope(old baskets)
  claim rope.is_moved_by_weight(old baskets, result.baskets, friction)

  _ = rope.settle(edit baskets, friction)
  empty_pounds = baskets.map(basket => basket.pounds)
  rope_length = 2 * baskets.sum(basket => rope.roof - basket.floor)
  Building { baskets, parcels, friction, empty_pounds, rope_length }
}

pub fn Building.floors(self) -> List<Int> { @baskets.map(basket => Int(basket.floor)) }

// Here and below, `at` is a position in the list of parcels.
pub fn Building.can_transfer(self, at: Int) -> Bool {
  claim result == is_within_reach(self, at)

  parcel = @parcels[at]
  match parcel.place {
    :basket => true
    :window(floor) => floor == @baskets[parcel.bay].floor
  }
}

// Moves a parcel between its basket and the window beside it, and returns the pulls that follow.
pub fn Building.transfer(edit self, at: Int) -> List<Pull> {
  require 0 <= at < @parcels.size
  spec moved = old @parcels[at]
  spec beside = parcel.Place.window(old @baskets[moved.bay].floor)

  claim succeeds == (moved.place == :basket or moved.place == beside)
  claim if fails { identical(self, old self) }

  // That parcel changes sides, at the floor where its basket was, and no other is touched.
  claim if succeeds {
    @parcels[at] == Parcel { ..moved, place: if moved.place == :basket { beside } else { :basket } }
  }

  claim @parcels.size == old @parcels.size
    and every i, other in old @parcels { i == at or @parcels[i] == other }

  claim rope.hanging_rope(@baskets) == rope.hanging_rope(old @baskets)
  claim rope.is_moved_by_weight(old @baskets, @baskets, @friction)
  claim if succeeds { rope.is_told_by(old @baskets, @baskets, result) }
  claim if succeeds { rope.is_in_turn(old @baskets, @baskets, result, @friction) }
  claim @friction == old @friction and @empty_pounds == old @empty_pounds
  claim every bay, basket in old @baskets {
    @baskets[bay].lowest == basket.lowest and @baskets[bay].highest == basket.highest
  }

  if not @can_transfer(at) { fail NotLevel {} }
  (bay, pounds) = (@parcels[at].bay, @parcels[at].item.pounds)
  if @parcels[at].place == :basket {
    @parcels[at].place = :window(@baskets[bay].floor)
    @baskets[bay].pounds -= pounds
  } else {
    @parcels[at].place = :basket
    @baskets[bay].pounds += pounds
  }

  rope.settle(edit @baskets, @friction)
}

// Where a transfer leads, and the pulls that take the baskets there.
pub data Outcome { building: Building, pulls: List<Pull> }

// The rules of one transfer, whole. Every claim about a turn, a route or par comes down to these.
pub spec fn is_transfer(before: Building, at: Int, after: Building, pulls: [Pull]) -> Bool {
  if not is_within_reach(before, at) { return false }
  moved = before.parcels[at]
  beside = parcel.Place.window(before.baskets[moved.bay].floor)
  place = if moved.place == :basket { beside } else { :basket }
  after.parcels == before.parcels.with_item_at(at, Parcel { ..moved, place })
    and after.friction == before.friction
    and after.empty_pounds == before.empty_pounds
    and rope.hanging_rope(after.baskets) == rope.hanging_rope(before.baskets)
    and rope.is_moved_by_weight(before.baskets, after.baskets, before.friction)
    and rope.is_told_by(before.baskets, after.baskets, pulls)
    and rope.is_in_turn(before.baskets, after.baskets, pulls, before.friction)
    and every bay, basket in before.baskets {
      after.baskets[bay].lowest == basket.lowest and after.baskets[bay].highest == basket.highest
    }
}

// There's such a parcel, and it's in its basket or at the window that's level with it.
pub spec fn is_within_reach(building: Building, at: Int) -> Bool {
  building.parcels.get(at) is some(parcel)
    and (parcel.place == :basket or parcel.place == :window(building.baskets[parcel.bay].floor))
}

// Tries a transfer on a copy. The player's turns and the search both move by this.
pub fn Building.after(self, at: Int) -> Outcome? {
  claim (result is not none) == is_within_reach(self, at)
  claim if result is some(next) { is_transfer(self, at, next.building, next.pulls) }

  if not (0 <= at < @parcels.size and @can_transfer(at)) { return none }
  var building = copy self
  pulls = building.transfer(at) catch _ { panic("a parcel that can be transferred was refused") }
  Outcome { building, pulls }
}

// Where these transfers lead, one after another, or none if one of them is refused.
pub spec fn Building.played(self, route: [Int]) -> Building? {
  at = route.last() else return self
  earlier = try @played(route[..route.size - 1])
  (try earlier.after(at)).building
}

pub fn Building.is_solved(self) -> Bool {
  claim result == every parcel in @parcels {
    if parcel.home is some(home) {
      parcel.bay == home.bay and parcel.place == :window(home.floor)
    }
  }

  @parcels.all(parcel => parcel.home is none or parcel.is_delivered())
}
