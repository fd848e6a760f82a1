// What the buttons under the figures do, and the keys that do the same. Each takes its step, and
// then puts the focus and the scrolling where she goes on.
import ../rules/wall { PatchIndex }
import ../session

pub fn undo() {
  was_stepped_back = session.current.stage.is_stepped_back
  session.apply(:undo)
  if was_stepped_back { return_to_work() }
}

// The button is about to be disabled, so the focus goes to where the work is.
pub fn next_patch() {
  move_lift(1)
  Window.focus("patch")
}

// The keys leave the focus where it is.
pub fn move_lift(patches: Int) {
  session.apply(:go_to(PatchIndex.of(session.current.patch + patches) else return))
}

pub fn step_back() { session.apply(:step_back) }

pub fn retry() {
  session.apply(:retry)
  Window.scroll_to("top")
}

pub fn touch_up() {
  if not session.current.stage.is_stepped_back { return }

  session.apply(:touch_up(session.current.patch))
  return_to_work()
}

pub fn show_report() {
  Window.scroll_to("report")
  Window.focus("report")
}

pub fn next_wall() {
  session.next_wall()
  Window.focus("wall-title")
  Window.scroll_to("top")
}

fn return_to_work() {
  Window.focus("patch")
  Window.scroll_to("top")
}
