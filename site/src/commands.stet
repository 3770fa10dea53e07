// What the keyboard can do. The same list feeds the keys and the help, so they can't disagree.
import widgets/shortcuts { Command }
import ./game

pub type Order = transfer(at: Int) | deliver | undo | redo | restart | hint | street | help

pub live all: List<Command<Order>> = parcel_commands() + [
  Command { id: Order.deliver, label: "Deliver", keys: "d" },
  Command { id: Order.undo, label: "Undo", keys: "z" },
  Command { id: Order.redo, label: "Redo", keys: "y" },
  Command { id: Order.restart, label: "Restart", keys: "r" },
  Command { id: Order.hint, label: "Hint", keys: "h" },
  Command { id: Order.street, label: "Choose a house", keys: "s" },
  Command { id: Order.help, label: "How to play", keys: "?" },
]

fn parcel_commands() -> List<Command<Order>> {
  parcels = game.building.parcels
  List.filled_by(parcels.size, at => Command {
    id: Order.transfer(at),
    label: "Move the {parcels[at].item.name}",
    keys: "{at + 1}",
  })
}
