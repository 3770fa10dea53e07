import ./game
import ./panel { Heading, Panel }
import ./scene { Scene }

view Page() {
  <main>
    <Heading/>
    <Scene
      house={game.house}
      building={game.building}
      pose={game.pose}
      is_won={game.is_won}
      on.transfer={game.transfer(value)}
    />
    <Panel/>
  </main>
}
