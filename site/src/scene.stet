// The whole picture, from the back to the front.
import ./building { Building }
import ./house { House }
import ./layout
import ./pose { Pose }
import ./rigging
import ./scenery

pub view Scene(house: House, building: Building, pose: Pose) {
  <div class="stage hour-{house.number % 4} paint-{house.number % 5}">
    <svg viewBox={layout.view_box(house.top_floor())} role="img" aria-label="The house">
      <scenery.Town/>
      <scenery.Facade house={house}/>
      for bay, basket in building.baskets key bay { <rigging.Track bay={bay} basket={basket}/> }
      <rigging.Rope floors={pose.floors} top_floor={house.top_floor()}/>
      for bay, basket in building.baskets key bay {
        <rigging.HangingBasket bay={bay} floors={pose.floors} pounds={basket.pounds}/>
      }
    </svg>
  </div>
}
