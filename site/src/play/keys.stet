// The keyboard's way to play.
import widgets/shortcuts { Command }
import /site/src/rules/moves { Shuffle }
import /site/src/saving/preferences
import ./session { session }

pub type Order = slide(Int) | play(Shuffle) | undo | hint | toggle_numbers

pub table key_for(shuffle: Shuffle) -> shortcuts.Keys {
  :riffle        => "1"
  :cut           => "2"
  :reverse_left  => "3"
  :reverse_right => "4"
}

pub const card_order: List<Shuffle> = [:riffle, :cut, :reverse_left, :reverse_right]

pub fn commands() -> List<Command<Order>> {
  var all: List<Command<Order>> = [
    Command { id: :slide(-1), label: "Scissors left", keys: "left" },
    Command { id: :slide(1), label: "Scissors right", keys: "right" },
  ]
  for shuffle in card_order {
    all.push(Command { id: :play(shuffle), label: shuffle.label, keys: key_for(shuffle) })
  }

  all.push(Command { id: :undo, label: "Undo", keys: "u" })
  all.push(Command { id: :hint, label: "Hint", keys: "h" })
  all.push(Command { id: :toggle_numbers, label: "Numbers", keys: "n" })
  all
}

pub fn obey(order: Order, game: session) {
  match order {
    :slide(step) => game.move_scissors(game.gap + step)
    :play(shuffle) => game.play(shuffle)
    :undo => game.undo()
    :hint => game.ask_for_hint()
    :toggle_numbers => preferences.toggle_numbers()
  }
}
