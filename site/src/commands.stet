// The keyboard's shortcuts.
import widgets/shortcuts
import ./drafting
import ./game
import ./hand
import ./moves
import ./rules/grid { Direction }
import ./selection
import ./service

pub type Action =
  | move(Direction)
  | turn
  | flip
  | send_back
  | fix
  | let_go
  | undo
  | redo
  | cook
  | carry_on

pub const all_commands: List<shortcuts.Command<Action>> = [
  shortcuts.Command { id: :move(:north), label: "Move up", keys: "up" },
  shortcuts.Command { id: :move(:south), label: "Move down", keys: "down" },
  shortcuts.Command { id: :move(:west), label: "Move left", keys: "left" },
  shortcuts.Command { id: :move(:east), label: "Move right", keys: "right" },
  shortcuts.Command { id: :turn, label: "Turn", keys: "r" },
  shortcuts.Command { id: :flip, label: "Flip the hinge", keys: "f" },
  shortcuts.Command { id: :send_back, label: "Send back", keys: "backspace" },
  shortcuts.Command { id: :fix, label: "Fix, in a draft", keys: "x" },
  shortcuts.Command { id: :let_go, label: "Let go", keys: "escape" },
  shortcuts.Command { id: :undo, label: "Undo", keys: "mod+z" },
  shortcuts.Command { id: :redo, label: "Redo", keys: "mod+shift+z" },
  shortcuts.Command { id: :cook, label: "Cook", keys: "c" },
  shortcuts.Command { id: :carry_on, label: "Carry on", keys: "o" },
]

var listener = shortcuts.Listener()

// With no unit picked, the arrow keys are left to scroll the page.
live current_commands =
  all_commands.filter(command => command.id is not :move(_) or selection.unit is not none)

pub fn hear(event: KeyEvent) {
  chosen = @listener.press(event, @current_commands) else return
  match chosen {
    :move(direction) => moves.nudge(direction)
    :turn => moves.turn()
    :flip => moves.flip()
    :send_back => if selection.kind is some(kind) { moves.send_back(kind) }
    :fix => drafting.fix_or_free()
    :let_go => {
      hand.let_go()
      selection.select(none)
    }
    :undo => game.step_back()
    :redo => game.step_forward()
    :cook => service.serve()
    :carry_on => service.carry_on()
  }
}
