// The keyboard's shortcuts.
import widgets/shortcuts { Command }
import ../rules/chain { Kilograms, heaviest, lightest }
import ./aids
import ./carrying
import ./hanging
import ./looking_back
import ./moves
import ./plumb_line
import ./pointer
import ./sketching

pub type Action = step(Int) | lift | light_lantern | hang(Kilograms) | let_go | undo | redo

pub const commands: List<Command<Action>> = [
  Command { id: :step(-1), label: "Move the plumb line left", keys: "left" },
  Command { id: :step(1), label: "Move it right", keys: "right" },
  Command { id: :lift, label: "Lift the curtain there", keys: "l" },
  Command { id: :hang(0), label: "Take off the weight there", keys: "backspace" },
  Command { id: :light_lantern, label: "Light the lantern, to count the chains", keys: "c" },
  Command { id: :let_go, label: "Cancel a line or a drag", keys: "escape" },
  Command { id: :undo, label: "Undo a line or a weight", keys: "mod+z" },
  Command { id: :redo, label: "Redo", keys: "mod+shift+z" },
]

const digits = List.filled_by(heaviest - lightest + 1, i => digit(lightest + i))

fn digit(weight: Kilograms) -> Command<Action> {
  Command { id: :hang(weight), label: "Hang {weight} kg", keys: "{weight}" }
}

var listener = shortcuts.Listener()

pub fn press(event: KeyEvent) {
  chosen = @listener.press(event, commands + digits) else return
  match chosen {
    :step(-1) if looking_back.is_on => looking_back.step_back()
    :step(1) if looking_back.is_on => looking_back.step_forward()
    :let_go if looking_back.is_on => looking_back.stop()
    :step(steps) => plumb_line.move_by(steps)
    :lift => moves.lift_curtain(plumb_line.position)
    :light_lantern => aids.light_lantern()
    :hang(weight) => hanging.hang(plumb_line.position, weight)
    :let_go => {
      pointer.cancel()
      carrying.put_back()
    }
    :undo => sketching.undo_change()
    :redo => sketching.redo_change()
  }
}
