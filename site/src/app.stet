import ./game
import ./panel { Heading, Panel }
import ./scene { Scene }

view Page() {
  <main>
    <Heading/>
    <Scene
      house={game.house}
      building={game.building}
      pose={game.pose}
      on.transfer={game.transfer(value)}
    />
    <Panel/>
  </main>
}
