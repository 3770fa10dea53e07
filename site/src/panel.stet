// The words and the controls beside the picture.
import ./game
import ./house { Color }
import ./item_art { ItemIcon }
import ./parcel { Parcel }
import ./words

pub view Heading() {
  <header>
    <h1>"One Rope, Five Baskets"</h1>
    <h2><small>"No. {game.house.number} "</small>{game.house.name}</h2>
    <p class="story">{game.house.story}</p>
  </header>
}

pub view Panel() {
  <section aria-label="Controls">
    <dl>
      <div><dt>"Transfers"</dt><dd>"{game.transfers}"</dd></div>
      <div><dt>"Par"</dt><dd>"{game.house.par}"</dd></div>
    </dl>
    <ul aria-label="Parcels">
      for at, parcel in game.building.parcels key at { <ParcelRow at={at} parcel={parcel}/> }
    </ul>
    <div class="news" role="status">
      for i, line in game.news key i { <p>{line}</p> }
    </div>
  </section>
}

// A parcel that's out of reach can still be pressed, and the answer says why it won't move.
view ParcelRow(at: Int, parcel: Parcel) {
  live is_ready = game.building.can_transfer(at)

  <li class="tint-{Color.all[parcel.bay].name}" class.delivered={parcel.is_delivered()}>
    <span class="tile"><ItemIcon item={parcel.item}/></span>
    <div class="about">
      <b>"{parcel.item.title()}, {parcel.item.pounds} lb"</b>
      <small>{words.whereabouts(parcel)}</small>
    </div>
    <button
      class.out-of-reach={not @is_ready}
      aria-label="{words.verb(parcel)} the {parcel.item.name}"
      on.click={game.transfer(at)}
    >
      {words.verb(parcel)}
    </button>
  </li>
}
