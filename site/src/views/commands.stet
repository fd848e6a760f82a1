// The page's keyboard shortcuts.
import widgets/shortcuts { Command }
import ./actions

pub type Action = undo | next_patch | previous_patch | step_back | touch_up

pub const all: List<Command<Action>> = [
  Command { id: Action.undo, label: "Undo your latest placing, move or Step Back", keys: "mod+z" },
  Command { id: Action.next_patch, label: "Next patch", keys: "n" },
  Command { id: Action.previous_patch, label: "Previous patch", keys: "p" },
  Command { id: Action.step_back, label: "Step back", keys: "s" },
  Command { id: Action.touch_up, label: "Touch up the selected patch", keys: "t" },
]

pub fn run(chosen: Action) {
  match chosen {
    :undo => actions.undo()
    :next_patch => actions.move_lift(1)
    :previous_patch => actions.move_lift(-1)
    :step_back => actions.step_back()
    :touch_up => actions.touch_up()
  }
}
