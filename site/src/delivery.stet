// Which parcels are waiting, and the transfers that one press of Deliver makes.
import ./building { Building, carried, is_within_reach }
import ./move { Index, Move }

// The move takes a parcel out of a basket, and leaves it at the very window that wants it.
pub spec fn is_delivery(building: Building, move: Move) -> Bool {
  is_within_reach(building, move)
    and building.parcels[move.at].place == :basket
    and building.parcels[move.at].home is some(home)
    and carried(building, move).bay == home.bay
    and carried(building, move).place == :window(home.floor)
}

pub spec fn is_waiting(building: Building, at: Index) -> Bool {
  is_delivery(building, Move { at }) or is_delivery(building, Move { at, crosses: true })
}

// The transfer that would deliver this parcel, or none if it isn't waiting.
pub fn handover(building: Building, at: Index) -> Move? {
  claim (result is not none) == is_waiting(building, at)
  claim if result is some(move) { move.at == at and is_delivery(building, move) }

  parcel = try building.parcels.get(at)
  home = try parcel.home
  if parcel.place != :basket or building.baskets[parcel.bay].floor != home.floor { return none }
  move = Move { at, crosses: home.bay != parcel.bay }
  if building.bay_after(move) == home.bay { move } else { none }
}

// The transfers of one press. The rope settles after each, which may carry a later parcel away from
// its window, and that one then stays aboard.
pub fn press(start: Building) -> List<Move> {
  claim result.is_empty() == every at in 0..start.parcels.size { not is_waiting(start, at) }

  // They're in the order of the list, and each delivers a parcel that was waiting at the start.
  claim every i in 1..result.size { result[i - 1].at < result[i].at }
  claim every done, move in result {
    is_waiting(start, move.at)
      and start.played(result[..done]) is some(before)
      and is_delivery(before, move)
      and not before.is_solved()
  }

  // A parcel that was waiting is passed over only if it's no longer waiting when its turn comes.
  claim every done in 0..=result.size {
    every at in 0..start.parcels.size {
      if is_waiting(start, at) and comes_between(at, result, done) {
        start.played(result[..done]) is some(before) and not is_waiting(before, at)
      }
    }
  }

  // Nothing is loaded, no weight is moved, and nothing is taken from a neighbor.
  claim start.played(result) is some(end) and every at, was in start.parcels {
    end.parcels[at] == was
      or (was.place == :basket and was.home is some(home) and end.parcels[at].is_at(home))
  }

  var moves = List<Move>(), building = copy start
  for at in 0..start.parcels.size {
    if handover(start, at) is none { continue }
    move = handover(building, at) else continue
    building = (building.after(move) else panic("a delivery was refused")).building
    moves.push(move)
  }

  moves
}

// In the list, this parcel is after those of the first `done` moves, and before the rest.
spec fn comes_between(at: Index, moves: [Move], done: Int) -> Bool {
  every i, move in moves {
    if i < done { move.at < at } else { at < move.at }
  }
}
