// The keyboard's commands.
import widgets/shortcuts { Command }
import ./game
import ./hints
import ./rules/hex { Hex }

pub type Order =
  | west
  | east
  | north
  | south
  | turn_left
  | turn_right
  | survey
  | hint
  | dock
  | undo
  | cancel_drag

pub const commands: List<Command<Order>> = [
  Command { id: :west, label: "Slide west", keys: "left" },
  Command { id: :east, label: "Slide east", keys: "right" },
  Command { id: :north, label: "Slide north", keys: "up" },
  Command { id: :south, label: "Slide south", keys: "down" },
  Command { id: :turn_left, label: "Turn left", keys: "q" },
  Command { id: :turn_right, label: "Turn right", keys: "e" },
  Command { id: :survey, label: "Survey this fit", keys: "s" },
  Command { id: :hint, label: "Ask for a hint", keys: "h" },
  Command { id: :dock, label: "Dock and dance", keys: "d" },
  Command { id: :undo, label: "Undo", keys: "mod+z" },
  Command { id: :cancel_drag, label: "Cancel a drag", keys: "escape" },
]

var listener = shortcuts.Listener()

pub fn hear_key(event: KeyEvent) {
  // No tile is due north or south of its neighbor, so the visitor zigzags from row to row.
  zigzag = game.courtship.pivot().r.floor_mod(2)
  match @listener.press(event, commands) else return {
    :west => game.slide(Hex { q: -1 })
    :east => game.slide(Hex { q: 1 })
    :north => game.slide(Hex { q: 1 - zigzag, r: -1 })
    :south => game.slide(Hex { q: -zigzag, r: 1 })
    :turn_left => game.turn(-1)
    :turn_right => game.turn(1)
    :survey => game.survey_fit()
    :hint => hints.ask()
    :dock => game.dock()
    :undo => game.take_back()
    :cancel_drag => game.cancel_drag()
  }
}
