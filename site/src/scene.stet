// The whole picture, from the back to the front.
import ./cargo { Cargo, Neighbor }
import ./coach
import ./game
import ./layout
import ./rigging
import ./scenery
import ./words

pub view Scene() {
  live top_floor = game.house.top_floor()

  <div
    class="stage hour-{game.house.number() % 4} paint-{game.house.number() % 5}"
    class.festive={game.is_won}
  >
    <svg
      viewBox={layout.view_box(@top_floor)}
      preserveAspectRatio="xMidYMax meet"
      role="img"
      aria-label={words.describe(game.building)}
    >
      <scenery.Town/>
      <scenery.Facade house={game.house}/>
      <Neighbors/>
      for bay, basket in game.building.baskets key bay {
        <rigging.Track bay={bay} basket={basket}/>
      }
      <rigging.Rope floors={game.pose.floors} top_floor={@top_floor}/>
      <Parcels/>
      for bay, basket in game.building.baskets key bay {
        <rigging.Wicker bay={bay} floor={game.pose.floors[bay]} pounds={basket.pounds}/>
      }
      <Ghosts/>
      if game.is_won { <scenery.Confetti top={layout.roof_y(@top_floor)}/> }
    </svg>
  </div>
}

view Neighbors() {
  for at, parcel in game.building.parcels key at {
    home = parcel.home else continue
    <Neighbor
      item={parcel.item}
      home={home}
      variety={game.house.number() + at}
      is_happy={parcel.is_delivered()}
    />
  }
}

view Parcels() {
  for at, spot in game.pose.spots key at {
    <Cargo
      at={at}
      item={game.building.parcels[at].item}
      spot={spot}
      is_ready={not game.building.moves_of(at).is_empty() and not game.building.is_solved()}
      is_hinted={coach.hinted?.at == at}
      on.pointerleave={game.aim(none)}
      // Since it hears the pointer both go down and move, a parcel keeps it. So dragging the parcel
      // to its basket ends in a click.
      on.pointermove={game.aim(:parcel(at))}
    />
  }
}

view Ghosts() {
  if coach.foreseen is some(next) {
    for bay, basket in next.baskets key bay {
      from = game.building.baskets[bay].floor
      if basket.floor != from { <rigging.Ghost bay={bay} from={from} basket={basket}/> }
    }
  }
}
