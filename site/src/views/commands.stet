// The page's keyboard shortcuts.
import widgets/shortcuts { Command }
import ../session

pub type Action = undo | next_patch | previous_patch | step_back | touch_up

pub const all: List<Command<Action>> = [
  Command { id: Action.undo, label: "Undo your latest placing, move or Step Back", keys: "mod+z" },
  Command { id: Action.next_patch, label: "Next patch", keys: "n" },
  Command { id: Action.previous_patch, label: "Previous patch", keys: "p" },
  Command { id: Action.step_back, label: "Step back", keys: "s" },
  Command { id: Action.touch_up, label: "Touch up the selected patch", keys: "t" },
]

pub fn run(chosen: Action) {
  match chosen {
    :undo => undo()
    :next_patch => session.move_lift(1)
    :previous_patch => session.move_lift(-1)
    :step_back => session.apply(:step_back)
    :touch_up => touch_up()
  }
}

pub fn undo() {
  was_stepped_back = session.current.stage.is_stepped_back
  session.apply(:undo)
  if was_stepped_back { return_to_work() }
}

pub fn touch_up() {
  if not session.current.stage.is_stepped_back { return }

  session.apply(:touch_up(session.current.patch))
  return_to_work()
}

fn return_to_work() {
  Window.focus("patch")
  Window.scroll_to("top")
}
