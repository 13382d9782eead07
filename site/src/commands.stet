// The keyboard's shortcuts.
import widgets/shortcuts { Command }
import ./map/pointer
import ./state/document
import ./state/editing { Tool }
import ./state/viewing

pub type Action = take_up(Tool) | escape | delete | undo | redo

pub const all: List<Command<Action>> = [
  Command { id: :take_up(:select), label: "Select and move", keys: "v" },
  Command { id: :take_up(:stand), label: "Add stands", keys: "s" },
  Command { id: :take_up(:junction), label: "Add junctions", keys: "j" },
  Command { id: :take_up(:mill), label: "Add mills", keys: "m" },
  Command { id: :take_up(:road), label: "Draw roads", keys: "r" },
  Command { id: :escape, label: "Stop drawing, or go back to the plan", keys: "escape" },
  Command { id: :delete, label: "Delete what's selected", keys: "delete" },
  Command { id: :delete, label: "Delete what's selected", keys: "backspace" },
  Command { id: :undo, label: "Undo", keys: "mod+z" },
  Command { id: :redo, label: "Redo", keys: "mod+shift+z" },
]

pub fn run(chosen: Action) {
  // A drag that's under way began with another tool or another plan.
  pointer.abandon()
  match chosen {
    :take_up(tool) => editing.take_up(tool)
    :escape => if editing.tool is :select { viewing.select(none) } else { editing.take_up(:select) }
    :delete => editing.delete_selected()
    :undo => document.step_back()
    :redo => document.step_forward()
  }
}
