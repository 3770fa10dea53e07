// What to tell a player who's stuck. The rope only ever spends height, so a game can reach a dead
// end.
import ./building { Building }
import ./search
import ./turn { Turn, replay }

// `left` counts the transfers to a win, including this one.
pub type Advice = transfer(at: Int, left: Int) | back_up(transfers: Int)

// There's no advice for a game that has been won.
pub fn advise(start: Building, turn: Turn) -> Advice? {
  if search.shortest_route(turn.building) is some(route) {
    return :transfer(try route.first(), route.size)
  }

  turns = replay(start, turn.route)
  last_hope = turns.find_last_where(earlier => search.shortest_route(earlier.building) is not none)
  :back_up(turn.route.size - (last_hope else panic("every house can be solved from its start")))
}
