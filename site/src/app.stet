import icons { Icon }
import ./panel { Heading, Panel }
import ./scene { Scene }
import ./street_map { StreetMap }

var shows_street = false

view Page() {
  <main>
    <Heading>
      <button class="ghost small" on.click={@shows_street = true}>
        <Icon name={icons.building_2}/>"Houses"
      </button>
    </Heading>
    <Scene/>
    <Panel/>
    if @shows_street { <StreetMap on.close={@shows_street = false}/> }
  </main>
}
