// What to tell a player who's stuck. The rope only ever spends height, so a game can reach a dead
// end.
import ./building { Building }
import ./move { Move }
import ./search { Plan, can_be_won, is_fewest, wins }
import ./timeline { Timeline }

// `left` counts the transfers to a win, including this one.
pub type Advice = transfer(move: Move, left: Int) | back_up(transfers: Int)

// There's no advice for a game that has been won.
pub fn advise(timeline: Timeline) -> Advice? {
  spec now = timeline.turn()
  claim (result is none) == now.building.is_solved()

  // Nobody is told of a dead end while a win is still possible, and nobody is led on without one.
  claim (result is some(:back_up(_))) == not can_be_won(now.building)

  // A hint is allowed by the rules, and is the first transfer of a shortest win.
  claim if result is some(:transfer(move, left)) {
    is_fewest(now.building, left)
      and now.building.after(move) is some(next)
      and is_fewest(next.building, left - 1)
  }

  // The way back ends at a position that can be won, and passes no other.
  claim if result is some(:back_up(count)) {
    1 <= count <= now.route.size and every fewer in 0..=count {
      timeline.without_last(fewer) is some(building) and can_be_won(building) == (fewer == count)
    }
  }

  prove wins(now.building, []) == now.building.is_solved()
  if search.shortest_route(timeline.turn().building) is some(route) {
    move = try route.first()
    proof goes_on(now.building, route)
    return :transfer(move, route.size)
  }

  // A dead end only leads to others, so a few searches find where it began, however long ago.
  played = timeline.turn().route.size
  var too_few = 0, count = played + 1
  while too_few + 1 < count {
    invariant timeline.without_last(too_few) is some(building) and not can_be_won(building)
    invariant count > played
      or (timeline.without_last(count) is some(building) and can_be_won(building))

    middle = (too_few + count) / 2
    if search.shortest_route(timeline.earlier(middle).building) is none {
      too_few = middle
    } else {
      count = middle
    }
  }

  if count > played {
    // The last position that was tried is the start.
    prove timeline.without_last(played) == timeline.start

    // So only a house that has no solution gets this far.
    prove not can_be_won(timeline.start)
    panic("every house can be solved from its start")
  }

  prove every fewer in 0..count {
    timeline.without_last(fewer) is some(building) and not can_be_won(building)
  } by {
    stays_lost(timeline.start, now.route, played - too_few, played - fewer)
  }

  :back_up(count)
}

// Once a route has reached a position that can't be won, nor can any that's further along it.
proof fn stays_lost(start: Building, route: [Move], lost: Int, later: Int) {
  require 0 <= lost <= later <= route.size
  require start.played(route[..lost]) is some(building) and not can_be_won(building)
  claim if start.played(route[..later]) is some(building) { not can_be_won(building) }

  if later > lost {
    stays_lost(start, route, lost, later - 1)
    if start.played(route[..later - 1]) is some(before) { leads_back(before, route[later - 1]) }
  }
}

// A win from where a transfer leads makes a win from before it.
proof fn leads_back(start: Building, move: Move) {
  claim if start.after(move) is some(next) and can_be_won(next.building) { can_be_won(start) }

  prove every rest: Plan {
    if start.after(move) is some(next) and wins(next.building, rest.route) { can_be_won(start) }
  } by {
    starts_with(start, move, rest.route)
  }
}

// The rest of a shortest win is a shortest win from where its first transfer leads.
proof fn goes_on(start: Building, route: List<Move>) {
  require route.size > 0 and wins(start, route) and is_fewest(start, route.size)
  claim start.after(route[0]) is some(next) and is_fewest(next.building, route.size - 1)

  starts_with(start, route[0], route[1..])

  // A shorter win from there would make a shorter one from here.
  prove every rest: List<Move> {
    if start.after(route[0]) is some(next) {
      wins(start, [route[0]] + rest) == wins(next.building, rest)
    }
  }
}

proof fn starts_with(start: Building, move: Move, rest: [Move]) {
  claim start.played([move] + rest)
    == if start.after(move) is some(next) { next.building.played(rest) } else { none }

  if rest.size > 0 { starts_with(start, move, rest[..rest.size - 1]) }
}
