// The learner's practice, which is saved in the browser after every step and shared by its tabs. So
// neither a reload nor a second tab can make a revealed wall new again.
import json
import storage
import widgets/toasts
import ./rules/practice { Practice, Step }
import ./rules/wall { PatchIndex, Wall }

const storage_key = "practice"

var first_practice = Practice(new_seed())

live saved = storage.slot(storage_key, @first_practice)

pub live current = @saved.value

fn new_seed() -> Int { Random.below(1_000_000_000) }

pub fn apply(step: Step) {
  // A step is meant for what's on the screen, so it isn't taken if this tab has missed a save.
  shown = copy @current
  is_up_to_date = @saved.change(newest => {
    if newest != shown { return false }
    newest.apply(step)
    true
  })

  // If the save is ever lost, the page falls back on `first_practice`, so that has to stay unused.
  if @saved.found?.wall == @first_practice.wall { @first_practice = Practice(new_seed()) }

  if not is_up_to_date {
    toasts.show("This tab was out of date, so that did nothing. It has caught up now.")
    return
  }

  // If the reveal wasn't saved, a reload would offer the same wall as new. So it's taken back
  // before anything is drawn.
  if step is :step_back and @saved.has_failed and is_stored_as_new(shown.wall) {
    @saved.set(shown)
    toasts.show(
      "This browser has no room to save your result. Free some, and step back again.",
      kind: :error,
    )
  }
}

fn is_stored_as_new(wall: Wall) -> Bool {
  text = Storage.get(:local, storage_key) else return false
  json.try_decode<Practice>(text) is some(stored)
    and stored.wall == wall
    and stored.stage == :first_try
}

pub fn move_lift(patches: Int) {
  apply(:go_to(PatchIndex.of(@current.patch + patches) else return))
}

pub fn next_wall() { apply(:next_wall(new_seed())) }

pub fn start_over() { @saved.set(Practice(new_seed())) }
