// The menu that opens beside a parcel which has two transfers.
import widgets/floating { Placement }
import widgets/menus
import ./coach
import ./game
import ./house { Color }
import ./move { Index, Move }
import ./presses { PickItem }
import ./words

pub view Choice(at: Index) {
  live item = game.building.parcels[at].item

  // It stays over the picture, so that the second half of a double click can't land on Undo.
  live is_low = game.pose.spots[at].floor < 3.0

  <menus.ContextMenu
    anchor={:element(".parcel.{@item.name}")}
    placement={Placement { side: if @is_low { :top } else { :bottom }, align: :center }}
    popup_label="Where should the {@item.name} go?"
    on.close={game.stop_choosing()}
  >
    for move in game.building.moves_of(at) key move.code() { <Way move={move}/> }
  </menus.ContextMenu>
}

view Way(move: Move) {
  bay = game.building.bay_after(move) else return

  <PickItem
    target={:way(move)}
    class="way tint-{Color.all[bay].name}"
    on.pointerenter={game.aim(:way(move))}
    on.focus={game.aim(:way(move))}
  >
    <span class="about" class.hinted={coach.hinted == move}>
      <b>{words.instruction(game.building, move)}</b>
      <small>{words.forecast(game.building, move)}</small>
    </span>
  </PickItem>
}
