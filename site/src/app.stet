import ./first_houses { houses }
import ./pose
import ./scene { Scene }

view Page() {
  <main>
    <Scene house={houses[0]} building={houses[0].start} pose={pose.at_rest(houses[0].start)}/>
  </main>
}
