// A building's baskets and parcels, and the one move that a player can make.
import ./move { Index, Move }
import ./parcel { Parcel, Sill }
import ./rope { Basket, Friction, Pull }

// The basket and the window aren't level, or the window is next door and isn't shared.
pub data OutOfReach {}

// Only this file can make or change a Building, so these claims hold for any that the page shows.
pub type Building {
  pub readonly baskets: List<Basket>,
  pub readonly parcels: List<Parcel>,
  pub readonly friction: Friction,
  pub readonly shared: List<Sill>,
  empty_pounds: List<Size>,
  rope_length: Int,
}
  claim rope.hanging_rope(@baskets) == @rope_length
  claim rope.is_at_rest(@baskets, @friction)
  claim every parcel in @parcels { parcel.bay < @baskets.size }
  // A shared window has a basket on each side.
  claim every sill in @shared { 1 <= sill.bay < @baskets.size }
  // A basket weighs what it does when it's empty, plus the parcels that are in it.
  claim @empty_pounds.size == @baskets.size
    and every bay, basket in @baskets { basket.pounds == @empty_pounds[bay] + load(@parcels, bay) }

spec fn load(parcels: [Parcel], bay: Int) -> Int {
  parcels.sum(parcel => if parcel.bay == bay and parcel.place is :basket {
    parcel.item.pounds
  } else {
    0
  })
}

// The baskets are given empty, and the parcels at their windows. The rope is left to settle.
pub fn Building.new(
  take baskets: List<Basket>,
  take parcels: List<Parcel>,
  friction: Friction,
  take shared: List<Sill> = [],
) -> Building {
  require shared.all(sill => 1 <= sill.bay < baskets.size)
  require parcels.all(parcel => parcel.bay < baskets.size and parcel.place is :window(_))
  claim result.parcels == old parcels
    and result.friction == friction
    and result.shared == old shared
  claim rope.only_floors_differ(old baskets, result.baskets)
  claim rope.hanging_rope(result.baskets) == rope.hanging_rope(old baskets)
  claim rope.is_moved_by_weight(old baskets, result.baskets, friction)

  _ = rope.settle(edit baskets, friction)
  empty_pounds = baskets.map(basket => basket.pounds)
  rope_length = 2 * baskets.sum(basket => rope.roof - basket.floor)
  Building { baskets, parcels, friction, shared, empty_pounds, rope_length }
}

pub fn Building.floors(self) -> List<Int> { @baskets.map(basket => Int(basket.floor)) }

// The bay that a move leaves its parcel in, or none if the rules refuse it.
pub fn Building.bay_after(self, move: Move) -> Size? {
  claim (result is not none) == is_within_reach(self, move)
  claim if result is some(bay) { bay == carried(self, move).bay }

  parcel = try @parcels.get(move.at)
  match parcel.place {
    :basket if not move.crosses => parcel.bay
    :basket => {
      next_door = Sill { bay: parcel.bay + 1, floor: @baskets[parcel.bay].floor }
      if @shared.has(next_door) { next_door.bay } else { none }
    }
    :window(floor) => {
      if move.crosses and not @shared.has(Sill { bay: parcel.bay, floor }) { return none }
      bay = if move.crosses { parcel.bay - 1 } else { parcel.bay }
      if @baskets[bay].floor == floor { bay } else { none }
    }
  }
}

// Every move that the rules allow, a parcel at a time.
pub fn Building.moves(self) -> List<Move> {
  claim every move: Move { result.has(move) == is_within_reach(self, move) }

  var moves = List<Move>()
  for at in 0..@parcels.size {
    (own, across) = (Move { at }, Move { at, crosses: true })
    if @bay_after(own) is not none { moves.push(own) }
    if @bay_after(across) is not none { moves.push(across) }
  }

  moves
}

// What can be done with one parcel, from left to right.
pub fn Building.moves_of(self, at: Index) -> List<Move> {
  claim every move: Move {
    result.has(move) == (move.at == at and is_within_reach(self, move))
  }

  (own, across) = (Move { at }, Move { at, crosses: true })
  both = if @parcels[at].place == :basket { [own, across] } else { [across, own] }
  both.filter(move => @bay_after(move) is not none)
}

// Moves a parcel between a basket and a window beside it, and returns the pulls that follow.
pub fn Building.transfer(edit self, move: Move) -> List<Pull> {
  claim succeeds == is_within_reach(old self, move)
  claim if fails { identical(self, old self) }

  // That parcel changes sides, at the floor where the basket was, and no other is touched.
  claim if succeeds { @parcels[move.at] == carried(old self, move) }
  claim @parcels.size == old @parcels.size
    and every i, other in old @parcels { i == move.at or @parcels[i] == other }

  // No parcel turns into another, or slips into another column but by way of a shared window.
  claim every i, was in old @parcels {
    @parcels[i].item == was.item
      and @parcels[i].home == was.home
      and (@parcels[i].bay == was.bay
        or is_handed_over(old self, was, @parcels[i])
        or is_handed_over(old self, @parcels[i], was))
  }

  claim rope.hanging_rope(@baskets) == rope.hanging_rope(old @baskets)
  claim rope.is_moved_by_weight(old @baskets, @baskets, @friction)
  claim if succeeds { rope.is_told_by(old @baskets, @baskets, result) }
  claim if succeeds { rope.is_in_turn(old @baskets, @baskets, result, @friction) }
  claim @friction == old @friction and @empty_pounds == old @empty_pounds and @shared == old @shared
  claim every bay, basket in old @baskets {
    @baskets[bay].lowest == basket.lowest and @baskets[bay].highest == basket.highest
  }

  to = @bay_after(move) else fail OutOfReach {}
  (from, pounds) = (@parcels[move.at].bay, @parcels[move.at].item.pounds)
  if @parcels[move.at].place == :basket {
    @parcels[move.at].place = :window(@baskets[from].floor)
    @baskets[from].pounds -= pounds
  } else {
    @parcels[move.at].place = :basket
    @baskets[to].pounds += pounds
  }

  @parcels[move.at].bay = to
  rope.settle(edit @baskets, @friction)
}

// Of these two places, one is in a basket, and the other is a shared window that's level with that
// basket and just to its right.
spec fn is_handed_over(building: Building, aboard: Parcel, ashore: Parcel) -> Bool {
  aboard.place == :basket and any sill in building.shared {
    ashore.bay == sill.bay
      and ashore.place == :window(sill.floor)
      and aboard.bay + 1 == sill.bay
      and building.baskets[aboard.bay].floor == sill.floor
  }
}

// Where a transfer leads, and the pulls that take the baskets there.
pub data Outcome { building: Building, pulls: List<Pull> }

// The rules of one transfer, whole. Every claim about a turn, a route or par comes down to these.
pub spec fn is_transfer(before: Building, move: Move, after: Building, pulls: [Pull]) -> Bool {
  is_within_reach(before, move)
    and after.parcels == before.parcels.with_item_at(move.at, carried(before, move))
    and after.friction == before.friction
    and after.empty_pounds == before.empty_pounds
    and after.shared == before.shared
    and rope.hanging_rope(after.baskets) == rope.hanging_rope(before.baskets)
    and rope.is_moved_by_weight(before.baskets, after.baskets, before.friction)
    and rope.is_told_by(before.baskets, after.baskets, pulls)
    and rope.is_in_turn(before.baskets, after.baskets, pulls, before.friction)
    and every bay, basket in before.baskets {
      after.baskets[bay].lowest == basket.lowest and after.baskets[bay].highest == basket.highest
    }
}

// There's such a parcel, and the basket and the window are level. They're in one bay, or if the
// move crosses, the window is a shared one and the basket is on its left.
pub spec fn is_within_reach(building: Building, move: Move) -> Bool {
  parcel = building.parcels.get(move.at) else return false
  if not move.crosses {
    return parcel.place == :basket or parcel.place == :window(building.baskets[parcel.bay].floor)
  }

  any sill in building.shared {
    building.baskets[sill.bay - 1].floor == sill.floor
      and if parcel.place == :basket {
        parcel.bay == sill.bay - 1
      } else {
        parcel.bay == sill.bay and parcel.place == :window(sill.floor)
      }
  }
}

// The parcel as a move leaves it.
pub spec fn carried(building: Building, move: Move) -> Parcel {
  require is_within_reach(building, move)

  parcel = building.parcels[move.at]
  step = if move.crosses { 1 } else { 0 }
  if parcel.place == :basket {
    Parcel { ..parcel, bay: parcel.bay + step, place: :window(building.baskets[parcel.bay].floor) }
  } else {
    Parcel { ..parcel, bay: parcel.bay - step, place: :basket }
  }
}

// Tries a transfer on a copy. The player's turns and the search both move by this.
pub fn Building.after(self, move: Move) -> Outcome? {
  claim (result is not none) == is_within_reach(self, move)
  claim if result is some(next) { is_transfer(self, move, next.building, next.pulls) }

  if @bay_after(move) is none { return none }
  var building = copy self
  pulls = building.transfer(move) catch _ { panic("a parcel that can be transferred was refused") }
  Outcome { building, pulls }
}

// Where these transfers lead, one after another, or none if one of them is refused.
pub spec fn Building.played(self, route: [Move]) -> Building? {
  move = route.last() else return self
  earlier = try @played(route[..route.size - 1])
  (try earlier.after(move)).building
}

pub fn Building.is_solved(self) -> Bool {
  claim result == every parcel in @parcels {
    if parcel.home is some(home) {
      parcel.bay == home.bay and parcel.place == :window(home.floor)
    }
  }

  @parcels.all(parcel => parcel.home is none or parcel.is_delivered())
}
