// The dialog that explains the rules.
import icons { Icon }
import widgets/dialog

pub view Help(on.close, children: view()) {
  <dialog.Dialog class="help" aria-label="How to play" on.close={on.close()}>
    <header>
      <h2>"How to play"</h2>
      <button class="ghost icon" aria-label="Close" on.click={on.close()}>
        <Icon name={icons.x}/>
      </button>
    </header>
    <p>"Get each parcel to the neighbor who's wishing for it, in as few transfers as you can."</p>
    <ol>
      <li>
        <b>"Move one parcel. "</b>
        "It goes between a basket and the window on its left, whose sill has the basket's color. "
        "The two have to be level."
      </li>
      <li>
        <b>"The heaviest sinks, and lifts the lightest. "</b>
        "They move by the same number of floors, until one meets a stop. Then the rest settle in turn. "
        "Of two that weigh the same, the left one goes first."
      </li>
      <li>
        <b>"Friction holds small differences. "</b>
        "A pair moves only if their weights differ by more than the number on the sign."
      </li>
      <li>
        <b>"Height is your only fuel. "</b>
        "Nothing rises unless something heavier sinks, so you can run out. Undo costs nothing."
      </li>
      <li>
        <b>"In the Lane, some windows are shared. "</b>
        "They have two colors, and a sill that points both ways. The baskets on both sides reach them, "
        "so a parcel can change columns there. When it has two ways to go, you choose. Green 3 is the "
        "third-floor window on Green's left, and a neighbor who waits there won't settle for Yellow 3."
      </li>
    </ol>
    <p>
      <b>"Deliver hands over every parcel that's waiting, "</b>
      "which is one in a basket beside its own neighbor. They go in the order of the list, and each is "
      "one transfer. The rope settles after each, so a parcel that's carried away before its turn stays "
      "aboard, and one that has only just arrived needs another press. It can lead into a dead end, "
      "and another order, by hand, may do better."
    </p>
    <p>
      "Point at a parcel to see where the baskets would go. On a touch screen, touch and hold it or its "
      "button, which makes no transfer."
    </p>
    <p>
      "Par is the fewest transfers possible, and earns three stars. Up to half as many again, rounded "
      "up, earns two."
    </p>
    <div class="keys">
      <h3>"Keys"</h3>
      children()
    </div>
  </dialog.Dialog>
}
