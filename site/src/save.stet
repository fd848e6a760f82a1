// The practice as it's saved in the browser, and shared by its tabs. Only this file touches the
// storage slot, which has three quirks once its text can't be read:
// - It keeps the last value that it read, so `condition` looks at the text first.
// - It won't save a value that it already holds, so a restore can leave the text there until her
//   next step. `take_step` goes ahead on damage that's already known.
// - It won't save its own default, so `replace_damaged` gives it another first.
import json
import storage
import ./backup
import ./rules/practice { Practice, Step }
import ./seeds { new_seed }

const storage_key = "practice"

// What the page falls back on while there's no save, such as on her first visit.
var spare = Practice(new_seed())

live slot = storage.slot(storage_key, @spare)

pub live current = @slot.value

// Whether the latest write failed, as when storage is full. `current` has the change all the same.
pub live has_failed = @slot.has_failed

pub type Condition = missing | readable | damaged

pub live condition: Condition = if @slot.is_unreadable {
  :damaged
} else if @slot.found is none {
  :missing
} else {
  :readable
}

// A tab that was frozen has missed the other tabs' saves.
pub fn read_again() { @slot.read_again() }

// What a reload would find, whatever this tab holds.
pub fn stored() -> Practice? {
  json.try_decode<Practice>(try Storage.get(:local, storage_key))
}

pub type Attempt = taken | out_of_date | newly_damaged

// A step is meant for what's on the screen, so it isn't taken if this tab has missed a save.
pub fn take_step(step: Step) -> Attempt {
  (shown, was_damaged) = (copy @current, @condition == :damaged)
  read_again()
  if @condition == :damaged and not was_damaged { return :newly_damaged }

  attempt = @slot.change(newest => {
    if newest != shown { return Attempt.out_of_date }
    newest.apply(step)
    Attempt.taken
  })

  // Otherwise losing the save would bring back a wall that she has worked on.
  if @slot.found?.wall == @spare.wall { renew_spare() }
  attempt
}

fn renew_spare() { @spare = Practice(new_seed()) }

pub fn replace(practice: Practice) { @slot.set(practice) }

// Saves what's on the screen over the damaged text.
pub fn replace_damaged() {
  shown = copy @current
  renew_spare()
  replace(shown)
}

// Makes this the save's text, whether or not it can be read.
pub fn replace_text(text: Str) {
  _ = Storage.set(:local, storage_key, text)
  read_again()
}

pub fn is_backed_up() -> Bool { backup.latest?.practice == @slot.found }

// What couldn't be saved isn't backed up either.
pub fn back_up() {
  if not @has_failed and @slot.found is some(practice) { backup.make(practice) }
}
