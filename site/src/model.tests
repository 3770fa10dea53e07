// A slow, plain model of the whole game, written from the README's rules. It reads a building's
// fields, and calls none of the game's code.
import ./building { Building }

// A parcel's place is the floor of its window, or none while it's in its basket.
pub data State { floors: List<Int>, places: List<Int?> }

pub fn state_of(building: Building) -> State {
  State {
    floors: building.baskets.map(basket => Int(basket.floor)),
    places: building.parcels.map(parcel => match parcel.place {
      :basket => none
      :window(floor) => some(Int(floor))
    }),
  }
}

pub fn is_won(start: Building, state: State) -> Bool {
  for at, parcel in start.parcels {
    if parcel.home is some(home) and state.places[at] != Int(home.floor) { return false }
  }

  true
}

// `start` is the house before any transfer, so its baskets are empty.
pub fn moved(start: Building, take state: State, at: Int) -> State? {
  level = state.floors[start.parcels[at].bay]
  match state.places[at] {
    none => state.places[at] = level
    some(floor) if floor == level => state.places[at] = none
    else => return none
  }

  var pounds = start.baskets.map(basket => Int(basket.pounds))
  for i, parcel in start.parcels {
    if state.places[i] is none { pounds[parcel.bay] += parcel.item.pounds }
  }

  // The pair that differs most moves by one floor, until friction holds every pair.
  loop {
    var widest = Int(start.friction), pair: (Int, Int)? = none
    for down, sinker in start.baskets {
      for up, riser in start.baskets {
        has_room = state.floors[down] > sinker.lowest and state.floors[up] < riser.highest
        if has_room and pounds[down] - pounds[up] > widest {
          widest = pounds[down] - pounds[up]
          pair = (down, up)
        }
      }
    }

    (down, up) = pair else return state
    state.floors[down] -= 1
    state.floors[up] += 1
  }
}

// Every state that can be reached, with some route to it. The page ends a game at a win, but the
// search can go on. With `ends_at_wins`, the wins and what lies beyond them are left out.
pub fn routes(start: Building, ends_at_wins: Bool = false) -> Map<State, List<Int>> {
  var found = Map<State, List<Int>>(), to_try: List<(State, List<Int>)> = [(state_of(start), [])]
  while to_try.pop() is some((state, route)) {
    if found.has(state) or (ends_at_wins and is_won(start, state)) { continue }
    found[state] = route
    for at in 0..start.parcels.size {
      if moved(start, state, at) is some(next) { to_try.push((next, route + [at])) }
    }
  }

  found
}

// The fewest transfers that win from each state, worked back from the wins. A dead end is left out.
pub fn distances(start: Building) -> Map<State, Int> {
  var known = Map<State, Int>(), unknown = routes(start).keys(), distance = 0
  loop {
    found = unknown.filter(
      state => is_won(start, state) or any at in 0..start.parcels.size {
        moved(start, state, at) is some(next) and known.has(next)
      }
    )

    if found.is_empty() { return known }
    for state in found { known[state] = distance }
    unknown.retain(state => not known.has(state))
    distance += 1
  }
}
