import ./game
import ./pose
import ./scene { Scene }

view Page() {
  <main>
    <Scene
      house={game.house}
      building={game.building}
      pose={pose.at_rest(game.building)}
      on.transfer={game.transfer(value)}
    />
  </main>
}
