// The whole picture, from the back to the front.
import ./building { Building }
import ./cargo { Cargo, Neighbor }
import ./house { House }
import ./layout
import ./pose { Pose }
import ./rigging
import ./scenery

pub view Scene(house: House, building: Building, pose: Pose, is_won: Bool, on.transfer: Int) {
  <div class="stage hour-{house.number % 4} paint-{house.number % 5}" class.festive={is_won}>
    <svg
      viewBox={layout.view_box(house.top_floor())}
      preserveAspectRatio="xMidYMax meet"
      role="img"
      aria-label="The house"
    >
      <scenery.Town/>
      <scenery.Facade house={house}/>
      for at, parcel in building.parcels key at {
        floor = parcel.home else continue
        <Neighbor
          parcels={building.parcels}
          at={at}
          floor={floor}
          variety={house.number + at}
          is_happy={parcel.is_delivered()}
        />
      }
      for bay, basket in building.baskets key bay { <rigging.Track bay={bay} basket={basket}/> }
      <rigging.Rope floors={pose.floors} top_floor={house.top_floor()}/>
      for at, spot in pose.spots key at {
        <Cargo
          parcels={building.parcels}
          at={at}
          spot={spot}
          is_ready={building.can_transfer(at) and not building.is_solved()}
          on.click={on.transfer(at)}
        />
      }
      for bay, basket in building.baskets key bay {
        <rigging.Wicker bay={bay} floor={pose.floors[bay]} pounds={basket.pounds}/>
      }
      if is_won { <scenery.Confetti top={layout.roof_y(house.top_floor())}/> }
    </svg>
  </div>
}
