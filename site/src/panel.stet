// The words and the controls beside the picture.
import icons { Icon }
import ./coach
import ./first_houses
import ./game { Target }
import ./house { Address, Color }
import ./item_art { ItemIcon }
import ./move { Move }
import ./parcel { Parcel, capitalized }
import ./presses { PickButton, click_of }
import ./saved
import ./stars { Stars }
import ./words

pub view Heading(children: view()) {
  <header>
    <div class="masthead">
      <h1>"One Rope, Five Baskets"</h1>
      children()
    </div>
    <h2><small>"{words.label(game.house.address)} "</small>{game.house.name}</h2>
    <p class="story">{game.house.story}</p>
  </header>
}

pub view Panel(on.open_map) {
  <section aria-label="Controls" on.click={presses.cancel_rest_of_delivery(event)}>
    <dl>
      <div><dt>"Transfers"</dt><dd>"{game.transfers}"</dd></div>
      <div><dt>"Par"</dt><dd>"{game.house.par}"</dd></div>
      if game.best is some(best) { <div><dt>"Best"</dt><dd>"{best}"</dd></div> }
    </dl>
    if game.is_won {
      <Victory on.open_map={on.open_map()}/>
    } else {
      <ul aria-label="Parcels">
        for at, parcel in game.building.parcels key at { <ParcelRow at={at} parcel={parcel}/> }
      </ul>
    }
    <Tools/>
    <Notices/>
    <div class="news" role="status">
      for i, line in coach.news key i { <p>{line}</p> }
    </div>
    <label class="setting">
      <input
        type="checkbox"
        role="switch"
        checked={saved.progress.warns_of_dead_ends}
        on.change={saved.set_warnings(checked)}
      />
      "Warn me at dead ends"
    </label>
  </section>
}

view Tools() {
  <div class="tools">
    <button disabled={not game.can_undo} on.click={game.undo()}>
      <Icon name={icons.undo_2}/>"Undo"
    </button>
    <button disabled={not game.can_redo} on.click={game.redo()}>
      <Icon name={icons.redo_2}/>"Redo"
    </button>
    <button disabled={game.transfers == 0} on.click={game.start_over()}>
      <Icon name={icons.rotate_ccw}/>"Restart"
    </button>
    <button disabled={game.building.is_solved()} on.click={game.ask_for_hint()}>
      <Icon name={icons.lightbulb}/>"Hint"
    </button>
    <button
      disabled={not game.can_deliver}
      on.click={presses.hear_click(:deliver, click_of(event.click_count))}
    >
      <Icon name={icons.package_check}/>"Deliver"
    </button>
  </div>
}

// What a player has to see without scrolling.
view Notices() {
  <div class="notices">
    if coach.steps_back is some(count) { <DeadEnd count={count}/> }
    <div class="why-aboard" aria-live="polite">
      for i, line in coach.why_aboard key i { <p>{line}</p> }
    </div>
  </div>
}

view DeadEnd(count: Int) {
  <div class="dead-end" role="alert">
    <p><b>"Dead end. "</b>"The deliveries can't all be made from here."</p>
    <button class="small" on.click={presses.hear_click(:back_up, click_of(event.click_count))}>
      "Back up {count}"
    </button>
  </div>
}

view Victory(on.open_map) {
  <div class="victory">
    <Stars count={game.house.stars(game.transfers)}/>
    <h3>"All delivered!"</h3>
    <p>{words.verdict(game.house, game.transfers)}</p>
    <div class="onward">
      if game.house.address.next() is some(next) {
        <a class="button primary" href={next.link()} autofocus>
          "Next house"<Icon name={icons.arrow_right}/>
        </a>
      } else if game.house.address is :lane(_) {
        <button class="primary" autofocus on.click={on.open_map()}>
          <Icon name={icons.building_2}/>"Back to the map"
        </button>
      }
      if game.house.address is :street(number) and number == first_houses.houses.size {
        <a class="button" href={Address.lane(1).link()}>"Try the Lane"</a>
      }
    </div>
  </div>
}

// A parcel has one button, or one for each of its transfers if it has two.
view ParcelRow(at: Int, parcel: Parcel) {
  live moves = game.building.moves_of(at)
  live targets: List<Target> = if @moves.size > 1 {
    @moves.map(move => Target.way(move))
  } else {
    [:parcel(at)]
  }

  <li class="tint-{Color.all[parcel.bay].name}" class.delivered={parcel.is_delivered()}>
    <span class="tile"><ItemIcon item={parcel.item}/></span>
    <div class="about">
      <b><span>"{parcel.item.title()}, "</span>"{parcel.item.pounds} lb"</b>
      <small>{words.whereabouts(game.building, parcel)}</small>
    </div>
    <small class="wanted" aria-hidden="true">{words.wanted(game.building, parcel)}</small>
    <kbd aria-hidden="true">"{at + 1}"</kbd>
    // This keeps the focus when the second of two buttons goes.
    <div class="ways" class.has-room-for-two={not game.building.shared.is_empty()} tabindex="-1">
      for i, target in @targets key i { <TransferButton target={target} parcel={parcel}/> }
    </div>
  </li>
}

// A parcel that's out of reach can still be pressed, and the answer says why it won't move.
view TransferButton(target: Target, parcel: Parcel) {
  live move = game.moves_for(target).first()
  live way: Move? = if target is :way(_) { @move } else { none }
  live bay =
    (if @move is some(move) { game.building.bay_after(move) } else { none }) else parcel.bay

  <PickButton
    target={target}
    class="tint-{Color.all[@bay].name}"
    class.hinted={@move is not none and coach.hinted == @move}
    class.out-of-reach={@move is none}
    aria-label={
      if @way is some(way) {
        words.instruction(game.building, way)
      } else {
        "{words.verb(parcel)} the {parcel.item.name}"
      }
    }
    data-tip={@way.map(it => words.forecast(game.building, it))}
    on.pointermove={game.aim(target)}
    on.pointerleave={game.aim(none)}
    on.focus={game.aim(target)}
    on.blur={game.aim(none)}
  >
    if @way is some(way) {
      {capitalized(words.destination(game.building, way))}
    } else {
      {words.verb(parcel)}
    }
  </PickButton>
}
