// A slow, plain model of the whole game, written from the README's rules. It reads a building's
// fields, and calls none of the game's code.
import ./building { Building }
import ./move { Move }

// A parcel's place is the floor of its window, or none while it's in a basket. Its column is that
// window's, or that basket's.
pub data State { floors: List<Int>, places: List<Int?>, columns: List<Int> }

pub fn state_of(building: Building) -> State {
  State {
    floors: building.baskets.map(basket => Int(basket.floor)),
    places: building.parcels.map(parcel => match parcel.place {
      :basket => none
      :window(floor) => some(Int(floor))
    }),
    columns: building.parcels.map(parcel => Int(parcel.bay)),
  }
}

// Every move that could be asked for, whether or not it's allowed.
pub fn any_moves(start: Building) -> List<Move> {
  List.filled_by(2 * start.parcels.size, i => Move { at: i / 2, crosses: i % 2 == 1 })
}

pub fn is_won(start: Building, state: State) -> Bool {
  for at, parcel in start.parcels {
    home = parcel.home else continue
    if state.places[at] != Int(home.floor) or state.columns[at] != home.bay { return false }
  }

  true
}

// Whether a basket serves the window in this column, on the floor where that basket is.
fn reaches(start: Building, state: State, basket: Int, column: Int) -> Bool {
  if basket == column { return true }
  basket + 1 == column
    and start.shared.any(sill => sill.bay == column and sill.floor == state.floors[basket])
}

// `start` is the house before any transfer, so its baskets are empty.
pub fn moved(start: Building, take state: State, move: Move) -> State? {
  from = state.columns[move.at]
  if state.places[move.at] is some(floor) {
    basket = if move.crosses { from - 1 } else { from }
    if state.floors.get(basket) != floor or not reaches(start, state, basket, from) { return none }
    state.places[move.at] = none
    state.columns[move.at] = basket
  } else {
    column = if move.crosses { from + 1 } else { from }
    if not reaches(start, state, from, column) { return none }
    state.places[move.at] = state.floors[from]
    state.columns[move.at] = column
  }

  var pounds = start.baskets.map(basket => Int(basket.pounds))
  for i, parcel in start.parcels {
    if state.places[i] is none { pounds[state.columns[i]] += parcel.item.pounds }
  }

  // The pair that differs most moves by one floor, until friction holds every pair.
  loop {
    var widest = Int(start.friction), pair: (Int, Int)? = none
    for down, sinker in start.baskets {
      for up, riser in start.baskets {
        has_room = state.floors[down] > sinker.lowest and state.floors[up] < riser.highest
        if has_room and pounds[down] - pounds[up] > widest {
          widest = pounds[down] - pounds[up]
          pair = (down, up)
        }
      }
    }

    (down, up) = pair else return state
    state.floors[down] -= 1
    state.floors[up] += 1
  }
}

// The transfer that would deliver a parcel from a basket, found by trying each.
fn delivering(start: Building, state: State, at: Int) -> Move? {
  home = try start.parcels[at].home
  if state.places[at] is not none { return none }
  any_moves(start).first_where(
    move => move.at == at
      and moved(start, state, move) is some(next)
      and next.places[at] == Int(home.floor)
      and next.columns[at] == home.bay
  )
}

// The transfers that one press of Deliver makes.
pub fn pressed(start: Building, take state: State) -> List<Move> {
  waiting = List.filled_by(start.parcels.size, at => delivering(start, state, at))
  var made = List<Move>()
  for move in waiting.filter_map(it => it) {
    if delivering(start, state, move.at) is none { continue }
    state = moved(start, state, move) else panic("a delivery was refused")
    made.push(move)
  }

  made
}

// Every state that can be reached, with some route to it. The page ends a game at a win, but the
// search can go on. With `ends_at_wins`, the wins and what lies beyond them are left out.
pub fn routes(start: Building, ends_at_wins: Bool = false) -> Map<State, List<Move>> {
  var found = Map<State, List<Move>>(), to_try: List<(State, List<Move>)> = [(state_of(start), [])]
  while to_try.pop() is some((state, route)) {
    if found.has(state) or (ends_at_wins and is_won(start, state)) { continue }
    found[state] = route
    for move in any_moves(start) {
      if moved(start, state, move) is some(next) { to_try.push((next, route + [move])) }
    }
  }

  found
}

// The fewest transfers that win from each state, worked back from the wins. A dead end is left out.
pub fn distances(start: Building) -> Map<State, Int> {
  var known = Map<State, Int>(), unknown = routes(start).keys(), distance = 0
  loop {
    found = unknown.filter(
      state => is_won(start, state) or any move in any_moves(start) {
        moved(start, state, move) is some(next) and known.has(next)
      }
    )

    if found.is_empty() { return known }
    for state in found { known[state] = distance }
    unknown.retain(state => not known.has(state))
    distance += 1
  }
}
