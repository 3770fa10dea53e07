// Which parcels are waiting, and the transfers that one press of Deliver makes.
import ./building { Building, carried, is_within_reach }
import ./move { Index, Move }

// The move takes a parcel out of a basket, and leaves it at the very window that wants it.
pub spec fn is_delivery(building: Building, move: Move) -> Bool {
  is_within_reach(building, move)
    and building.parcels[move.at].place == :basket
    and building.parcels[move.at].home is some(home)
    and carried(building, move).bay == home.bay
    and carried(building, move).place == :window(home.floor)
}

pub spec fn is_waiting(building: Building, at: Index) -> Bool {
  is_delivery(building, Move { at }) or is_delivery(building, Move { at, crosses: true })
}

// The transfer that would deliver this parcel, or none if it isn't waiting.
pub fn handover(building: Building, at: Index) -> Move? {
  claim (result is not none) == is_waiting(building, at)
  claim if result is some(move) { move.at == at and is_delivery(building, move) }

  parcel = try building.parcels.get(at)
  home = try parcel.home
  if parcel.place != :basket or building.baskets[parcel.bay].floor != home.floor { return none }
  move = Move { at, crosses: home.bay != parcel.bay }
  if building.bay_after(move) == home.bay { move } else { none }
}

// The transfers of one press. The rope settles after each, which may carry a later parcel away from
// its window, and that one then stays aboard.
pub fn press(start: Building) -> List<Move> {
  claim result.is_empty() == every at in 0..start.parcels.size { not is_waiting(start, at) }
  claim every i in 1..result.size { result[i - 1].at < result[i].at }
  claim only_delivers(start, result)
  claim misses_none(start, result, start.parcels.size)

  // Nothing is loaded, no weight is moved, and nothing is taken from a neighbor.
  claim start.played(result) is some(end) and is_harmless(start, end)

  var moves = List<Move>(), building = copy start
  for at in 0..start.parcels.size {
    invariant start.played(moves) == building and is_harmless(start, building)
    invariant moves.is_empty() == every earlier in 0..at { not is_waiting(start, earlier) }
    invariant every move in moves { move.at < at }

    // The two main claims hold for the part of the list that has had its turn.
    invariant only_delivers(start, moves)
    invariant misses_none(start, moves, at)

    if handover(start, at) is none { continue }
    move = handover(building, at) else continue
    building = (building.after(move) else panic("a delivery was refused")).building
    moves.push(move)
  }

  moves
}

// Each move delivers a parcel that was waiting at the start, and none of them follows a win.
spec fn only_delivers(start: Building, moves: [Move]) -> Bool {
  every done, move in moves {
    is_waiting(start, move.at)
      and start.played(moves[..done]) is some(before)
      and is_delivery(before, move)
      and not before.is_solved()
  }
}

// Of the first `count` parcels, one that was waiting is passed over only if it's no longer waiting
// when its turn comes.
spec fn misses_none(start: Building, moves: [Move], count: Size) -> Bool {
  every done in 0..=moves.size {
    every at in 0..count {
      if is_waiting(start, at)
          and (done == 0 or moves[done - 1].at < at)
          and (done == moves.size or at < moves[done].at) {
        start.played(moves[..done]) is some(before) and not is_waiting(before, at)
      }
    }
  }
}

// Each parcel is where it was, or has gone from a basket to the neighbor who wants it.
spec fn is_harmless(start: Building, end: Building) -> Bool {
  end.parcels.size == start.parcels.size and every at, was in start.parcels {
    end.parcels[at] == was
      or (was.place == :basket and was.home is some(home) and end.parcels[at].is_at(home))
  }
}
