// What to tell a player who's stuck. The rope only ever spends height, so a game can reach a dead
// end.
import ./search
import ./timeline { Timeline }

// `left` counts the transfers to a win, including this one.
pub type Advice = transfer(at: Int, left: Int) | back_up(transfers: Int)

// There's no advice for a game that has been won.
pub fn advise(timeline: Timeline) -> Advice? {
  if search.shortest_route(timeline.turn().building) is some(route) {
    return :transfer(try route.first(), route.size)
  }

  for count in 1..=timeline.turn().route.size {
    if search.shortest_route(timeline.earlier(count).building) is not none {
      return :back_up(count)
    }
  }

  panic("every house can be solved from its start")
}
