// One Rope, Five Baskets. This file puts the page together, and opens its dialogs.
import icons { Icon }
import widgets/floating { Placement }
import widgets/shortcuts
import widgets/tooltips
import ./choice { Choice }
import ./commands { Order }
import ./game
import ./help { Help }
import ./panel { Heading, Panel }
import ./presses
import ./saved
import ./scene { Scene }
import ./street_map { StreetMap }

type Overlay = street | help

var overlay: Overlay? = none
var listener = shortcuts.Listener()

fn obey(order: Order) {
  match order {
    :transfer(at) => game.pick(:parcel(at))
    :deliver => game.deliver()
    :undo => game.undo()
    :redo => game.redo()
    :restart => game.start_over()
    :hint => game.ask_for_hint()
    :street => @overlay = :street
    :help => @overlay = :help
  }
}

fn hear_key(key: KeyEvent) {
  order = @listener.press(key, commands.all) else return
  if presses.key_counts(key, order) { obey(order) }
}

view Page() {
  <main on.mount={presses.start_listening()} on.keydown={hear_key(event)}>
    <Heading><Menu/></Heading>
    <Scene/>
    <Panel on.open_map={obey(:street)}/>
    if game.choosing is some(at) { <Choice key={at} at={at}/> }
    <tooltips.Tooltips placement={Placement { side: :left, align: :center }}/>
    if @overlay == :street { <StreetMap on.close={@overlay = none}/> }
    if @overlay == :help {
      <Help on.close={@overlay = none}><shortcuts.Sheet commands={commands.all}/></Help>
    }
  </main>
}

view Menu() {
  <button class="ghost small" on.click={obey(:street)}>
    <Icon name={icons.building_2}/>"Houses"
  </button>
  <button
    class="ghost small icon"
    aria-label={if saved.progress.has_sound { "Turn sound off" } else { "Turn sound on" }}
    on.click={saved.toggle_sound()}
  >
    <Icon name={if saved.progress.has_sound { icons.volume_2 } else { icons.volume_x }}/>
  </button>
  <button class="ghost small icon" aria-label="How to play" on.click={obey(:help)}>
    <Icon name={icons.circle_question_mark}/>
  </button>
}
