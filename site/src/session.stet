// The learner's practice, which is saved and backed up in the browser after every step. So no
// reload, crash or second tab can make a revealed wall new again.
import widgets/toasts
import ./backup
import ./recovery
import ./rules/practice { Practice, Step }
import ./rules/wall { Wall }
import ./save
import ./seeds { new_seed }

pub live current = save.current

pub fn apply(step: Step) {
  if not recovery.is_ready { return }

  shown = copy @current
  match save.take_step(step) {
    :taken => {
      hold_back_unsaved_reveal(shown)
      if @current != shown { save.back_up() }
    }
    :out_of_date =>
      toasts.show("This tab was out of date, so that did nothing. It has caught up now.")
    :newly_damaged => {}  // The recovery starts again by itself.
  }
}

pub fn next_wall() { apply(:next_wall(new_seed())) }

pub fn start_over() {
  save.replace(Practice(new_seed()))
  save.back_up()
}

// If a reveal wasn't saved, a reload would offer the same wall as new. So it's taken back before
// anything is drawn.
fn hold_back_unsaved_reveal(before: Practice) {
  is_first_reveal = before.stage == :first_try and @current.stage == :first_look
  if is_first_reveal and save.has_failed and is_stored_as_new(before.wall) {
    save.replace(before)
    toasts.show(
      "This browser has no room to save your result. Free some, and step back again.",
      kind: :error,
    )
  }
}

fn is_stored_as_new(wall: Wall) -> Bool {
  [save.stored(), backup.latest?.practice].any(kept => {
    kept is some(stored) and stored.wall == wall and stored.stage == :first_try
  })
}
