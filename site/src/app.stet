import icons { Icon }
import ./game
import ./panel { Heading, Panel }
import ./scene { Scene }
import ./street_map { StreetMap }

var shows_street = false

view Page() {
  <main>
    <Heading>
      <button class="ghost small" on.click={@shows_street = true}>
        <Icon name={icons.building_2}/>"Houses"
      </button>
    </Heading>
    <Scene
      house={game.house}
      building={game.building}
      pose={game.pose}
      is_won={game.is_won}
      on.transfer={game.transfer(value)}
    />
    <Panel/>
    if @shows_street { <StreetMap on.close={@shows_street = false}/> }
  </main>
}
