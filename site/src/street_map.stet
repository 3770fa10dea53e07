// The dialog in which to choose a house.
import icons { Icon }
import widgets/dialog
import ./first_houses
import ./game
import ./house { Color, House }
import ./lane_houses
import ./saved
import ./stars { Stars }
import ./street

fn stars_at(house: House) -> Int {
  saved.progress.visit(house.address).best.map(best => house.stars(best)) else 0
}

pub view StreetMap(on.close) {
  var today = street.number_of_the_day(Clock.now(), Window.utc_offset_minutes())
  live next = street.next_far_number(saved.progress)

  <dialog.Dialog class="street" aria-label="The street and the Lane" on.close={on.close()}>
    <div class="bar">
      <p>"Choose a house"</p>
      <button class="ghost icon" aria-label="Close" on.click={on.close()}>
        <Icon name={icons.x}/>
      </button>
    </div>
    <header>
      <h2>"The street"</h2>
      <Total houses={first_houses.houses}/>
    </header>
    <Row label="Houses" houses={first_houses.houses} on.choose={on.close()}/>
    <div class="beyond">
      <p>"The street goes on, with a different house at every number."</p>
      <a class="button" href="?house={@today}" on.click={on.close()}>"Today's house"</a>
      <a class="button" href="?house={@next}" on.click={on.close()}>"Walk on to No. {@next}"</a>
    </div>
    <section class="lane">
      <header>
        <h2>"The Lane"</h2>
        <Total houses={lane_houses.houses}/>
      </header>
      <p>"Here some windows are shared, and parcels are handed from basket to basket."</p>
      <Row label="Houses in the Lane" houses={lane_houses.houses} on.choose={on.close()}/>
    </section>
  </dialog.Dialog>
}

view Total(houses: [House]) {
  <p class="total">"{houses.sum(house => stars_at(house))} of {houses.size * 3} stars"</p>
}

view Row(label: Str, houses: [House], on.choose) {
  <nav aria-label={label}>
    for house in houses key house.number() {
      is_open = house.address == game.house.address
      <a
        href={house.address.link()}
        aria-current={if is_open { "page" }}
        // The Lane is far down the map, and the focus scrolls to it.
        autofocus={is_open and house.address is :lane(_)}
        on.click={on.choose()}
      >
        <Miniature house={house} is_lit={stars_at(house) > 0}/>
        <b>"{house.number()}. {house.name}"</b>
        <Stars count={stars_at(house)}/>
      </a>
    }
  </nav>
}

// A house in small, with its baskets where they start. Its lights come on once it has been solved.
view Miniature(house: House, is_lit: Bool) {
  live roof = -12 * house.top_floor() - 6

  <svg
    class="paint-{house.number() % 5}"
    class.lit={is_lit}
    viewBox="0 -96 104 96"
    aria-hidden="true"
  >
    <rect class="wall" x="2" y={@roof} width="100" height={-@roof}/>
    <rect class="cornice" y={@roof - 3} width="104" height="4" rx="1"/>
    for bay, basket in house.start.baskets key bay {
      for floor in 1..=house.top_floor() {
        <rect class="pane" x={6 + bay * 19} y={-12 * floor - 1} width="8" height="8" rx="1"/>
      }
      <g class="tint-{Color.all[bay].name}" transform="translate({19 + bay * 19} 0)">
        <path class="line" d="M0 {@roof} V{5 - 12 * basket.floor}"/>
        <path class="hamper" d="M-4.5 {4 - 12 * basket.floor} h9 l-1.5 6 h-6 Z"/>
      </g>
    }
  </svg>
}
