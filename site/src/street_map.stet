// The dialog in which to choose a house.
import icons { Icon }
import widgets/dialog
import ./first_houses { houses }
import ./game
import ./house { Color, House }
import ./saved
import ./stars { Stars }
import ./street

fn stars_at(house: House) -> Int {
  saved.progress.visit(house.number()).best.map(best => house.stars(best)) else 0
}

pub view StreetMap(on.close) {
  var today = street.number_of_the_day(Clock.now(), Window.utc_offset_minutes())
  live next = street.next_far_number(saved.progress)

  <dialog.Dialog class="street" aria-label="The street" on.close={on.close()}>
    <header>
      <h2>"The street"</h2>
      <p class="total">"{houses.sum(house => stars_at(house))} of {houses.size * 3} stars"</p>
      <button class="ghost icon" aria-label="Close" on.click={on.close()}>
        <Icon name={icons.x}/>
      </button>
    </header>
    <nav aria-label="Houses">
      for house in houses key house.number() {
        <a
          href="?house={house.number()}"
          aria-current={if house.number() == game.house.number() { "page" }}
          on.click={on.close()}
        >
          <Miniature house={house} is_lit={stars_at(house) > 0}/>
          <b>"{house.number()}. {house.name}"</b>
          <Stars count={stars_at(house)}/>
        </a>
      }
    </nav>
    <div class="beyond">
      <p>"The street goes on, with a different house at every number."</p>
      <a class="button" href="?house={@today}" on.click={on.close()}>"Today's house"</a>
      <a class="button" href="?house={@next}" on.click={on.close()}>"Walk on to No. {@next}"</a>
    </div>
  </dialog.Dialog>
}

// A house in small, with its baskets where they start. Its lights come on once it has been solved.
view Miniature(house: House, is_lit: Bool) {
  live roof = -12 * house.top_floor() - 6

  <svg
    class="paint-{house.number() % 5}"
    class.lit={is_lit}
    viewBox="0 -96 104 96"
    aria-hidden="true"
  >
    <rect class="wall" x="2" y={@roof} width="100" height={-@roof}/>
    <rect class="cornice" y={@roof - 3} width="104" height="4" rx="1"/>
    for bay, basket in house.start.baskets key bay {
      for floor in 1..=house.top_floor() {
        <rect class="pane" x={6 + bay * 19} y={-12 * floor - 1} width="8" height="8" rx="1"/>
      }
      <g class="tint-{Color.all[bay].name}" transform="translate({19 + bay * 19} 0)">
        <path class="line" d="M0 {@roof} V{5 - 12 * basket.floor}"/>
        <path class="hamper" d="M-4.5 {4 - 12 * basket.floor} h9 l-1.5 6 h-6 Z"/>
      </g>
    }
  </svg>
}
