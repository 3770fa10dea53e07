import ./game
import ./scene { Scene }

view Page() {
  <main>
    <Scene
      house={game.house}
      building={game.building}
      pose={game.pose}
      on.transfer={game.transfer(value)}
    />
  </main>
}
