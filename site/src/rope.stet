// How baskets that share one rope come to rest. This file knows their weights, and not their cargo.

pub const roof = 10

pub type Floor = Int where 1 <= it < roof

// The baskets can hold a difference of this many pounds without moving.
pub type Friction = Int where 0 <= it <= 9

// `lowest` and `highest` are the floors of its two stops. `pounds` includes what's in it.
pub data Basket { pounds: Size, floor: Floor, lowest: Floor, highest: Floor }
  where lowest <= floor <= highest

// One basket sinks by `floors`, and draws another up by as many. Both are positions in the row.
pub data Pull { sinker: Int, riser: Int, floors: Size }

// How many floors this pull lifts the basket at a position. It's negative for the one that sinks.
pub fn Pull.lift(self, at: Int) -> Int {
  if at == @riser { @floors } else if at == @sinker { -@floors } else { 0 }
}

fn Basket.can_sink(self) -> Bool { @floor > @lowest }
fn Basket.can_rise(self) -> Bool { @floor < @highest }

// The length of rope that hangs below the roof, in floors. A basket rides in a loop with two sides.
pub spec fn hanging_rope(baskets: [Basket]) -> Int {
  2 * baskets.sum(basket => roof - basket.floor)
}

pub spec fn only_floors_differ(before: [Basket], after: [Basket]) -> Bool {
  after.size == before.size and every i, basket in after {
    basket.pounds == before[i].pounds
      and basket.lowest == before[i].lowest
      and basket.highest == before[i].highest
  }
}

// The pulls account for every basket's change of floor, so the page can play them back.
pub spec fn is_told_by(before: [Basket], after: [Basket], pulls: [Pull]) -> Bool {
  after.size == before.size and every i, basket in after {
    basket.floor == before[i].floor + pulls.sum(pull => pull.lift(i))
  }
}

// Every basket that sank outweighs every basket that rose, by more than the friction.
pub spec fn is_moved_by_weight(before: [Basket], after: [Basket], friction: Friction) -> Bool {
  after.size == before.size and every i, sunk in after {
    every j, risen in after {
      if sunk.floor < before[i].floor and risen.floor > before[j].floor {
        sunk.pounds - risen.pounds > friction
      }
    }
  }
}

// No basket that has room to sink outweighs one that has room to rise by more than the friction.
pub spec fn is_at_rest(baskets: [Basket], friction: Friction) -> Bool {
  every heavy in baskets {
    every light in baskets {
      if heavy.floor > heavy.lowest and light.floor < light.highest {
        heavy.pounds - light.pounds <= friction
      }
    }
  }
}

// It's the heaviest basket with room to sink. Of two that weigh the same, the left one goes first.
spec fn is_first_to_sink(baskets: [Basket], at: Int) -> Bool {
  0 <= at < baskets.size and baskets[at].floor > baskets[at].lowest and every i, other in baskets {
    if other.floor > other.lowest {
      other.pounds < baskets[at].pounds or (other.pounds == baskets[at].pounds and at <= i)
    }
  }
}

// It's the lightest basket with room to rise. Of two that weigh the same, the left one goes first.
spec fn is_first_to_rise(baskets: [Basket], at: Int) -> Bool {
  0 <= at < baskets.size and baskets[at].floor < baskets[at].highest and every i, other in baskets {
    if other.floor < other.highest {
      other.pounds > baskets[at].pounds or (other.pounds == baskets[at].pounds and at <= i)
    }
  }
}

// The rule for one pull, from baskets that hang as these do.
spec fn is_next_pull(baskets: [Basket], friction: Friction, pull: Pull) -> Bool {
  if not is_first_to_sink(baskets, pull.sinker) or not is_first_to_rise(baskets, pull.riser) {
    return false
  }

  // The pair goes on until one of them meets a stop, and neither passes one.
  (heavy, light) = (baskets[pull.sinker], baskets[pull.riser])
  heavy.pounds - light.pounds > friction
    and pull.floors > 0
    and heavy.floor - pull.floors >= heavy.lowest
    and light.floor + pull.floors <= light.highest
    and (heavy.floor - pull.floors == heavy.lowest or light.floor + pull.floors == light.highest)
}

// Each pull is the one that the rule picks, with the baskets where the pulls before it left them.
// The floors start as they are in `before`, and the weights and the stops are those of `after`.
pub spec fn is_in_turn(
  before: [Basket],
  after: [Basket],
  pulls: [Pull],
  friction: Friction,
) -> Bool {
  every done, pull in pulls {
    any meanwhile: List<Basket> {
      only_floors_differ(after, meanwhile)
        and is_told_by(before, meanwhile, pulls[..done])
        and is_next_pull(meanwhile, friction, pull)
    }
  }
}

pub fn heaviest(baskets: [Basket]) -> Int? {
  claim (result is none) == not baskets.any(basket => basket.can_sink())
  claim if result is some(at) { is_first_to_sink(baskets, at) }

  var found: Int? = none
  for at, basket in baskets {
    if not basket.can_sink() { continue }
    if found is some(best) and baskets[best].pounds >= basket.pounds { continue }
    found = at
  }

  found
}

pub fn lightest(baskets: [Basket]) -> Int? {
  claim (result is none) == not baskets.any(basket => basket.can_rise())
  claim if result is some(at) { is_first_to_rise(baskets, at) }

  var found: Int? = none
  for at, basket in baskets {
    if not basket.can_rise() { continue }
    if found is some(best) and baskets[best].pounds <= basket.pounds { continue }
    found = at
  }

  found
}

fn next_pull(baskets: [Basket], friction: Friction) -> Pull? {
  claim (result is none) == is_at_rest(baskets, friction)
  claim if result is some(pull) { is_next_pull(baskets, friction, pull) }

  sinker = try heaviest(baskets)
  riser = try lightest(baskets)
  (heavy, light) = (baskets[sinker], baskets[riser])
  if heavy.pounds - light.pounds <= friction { return none }
  Pull { sinker, riser, floors: min(heavy.floor - heavy.lowest, light.highest - light.floor) }
}

// Lets the baskets move until they're at rest, and returns the pulls in the order that they happen.
pub fn settle(edit baskets: List<Basket>, friction: Friction) -> List<Pull> {
  claim terminates
  claim is_at_rest(baskets, friction)
  claim hanging_rope(baskets) == hanging_rope(old baskets)
  claim only_floors_differ(old baskets, baskets)
  claim result.is_empty() == is_at_rest(old baskets, friction)
  claim is_moved_by_weight(old baskets, baskets, friction)
  claim is_told_by(old baskets, baskets, result)
  claim is_in_turn(old baskets, baskets, result, friction)

  var pulls = List<Pull>()
  loop {
    // Most of the claims above hold after every pull, and not just at the end.
    invariant only_floors_differ(old baskets, baskets)
    invariant hanging_rope(baskets) == hanging_rope(old baskets)
    invariant is_moved_by_weight(old baskets, baskets, friction)
    invariant is_told_by(old baskets, baskets, pulls)
    invariant is_in_turn(old baskets, old baskets, pulls, friction)
    invariant if pulls.is_empty() {
      baskets == old baskets
    } else {
      not is_at_rest(old baskets, friction)
    }

    // The heavy ones go first, so nothing that can still sink outweighs one that has sunk.
    invariant every i, moved in baskets {
      every other in baskets {
        (if moved.floor < (old baskets)[i].floor and other.can_sink() {
          moved.pounds >= other.pounds
        })
          and (if moved.floor > (old baskets)[i].floor and other.can_rise() {
            moved.pounds <= other.pounds
          })
      }
    }

    // Every pull leaves the weight lower down.
    decreases baskets.sum(basket => basket.pounds * basket.floor)

    pull = next_pull(baskets, friction) else break
    baskets[pull.sinker].floor -= pull.floors
    baskets[pull.riser].floor += pull.floors
    pulls.push(pull)
  }

  pulls
}
