// The learner's practice, which is saved and backed up in the browser after every step, and shared
// by its tabs. So no reload, crash or second tab can make a revealed wall new again.
import json
import storage
import widgets/toasts
import ./backup { Backup }
import ./rules/practice { Practice, Step }
import ./rules/wall { Wall }

const storage_key = "practice"

var first_practice = Practice(new_seed())

live saved = storage.slot(storage_key, @first_practice)

pub live current = @saved.value

// Until the backup has been read, `current` may be out of date, so it mustn't be shown or changed.
pub var is_ready = false

// A slot won't save a value that it already holds, so unread text can outlast a restore by a step.
var is_restored = false

// Her first mark or `accept_fresh_start` ends this, by saving over the unread text or failing to.
pub live has_unread_save = @saved.is_unreadable and not @saved.has_failed and not @is_restored

// The backup has replaced a save that couldn't be read, or else it couldn't be opened.
pub type BackupNews = used | unavailable

pub var backup_news: BackupNews? = none

fn new_seed() -> Int { Random.below(1_000_000_000) }

task recover {
  run while not @is_ready

  (@is_restored, @backup_news) = (false, none)
  found = await backup.fetch()
  @saved.read_again()

  // If the save is damaged while the page is open, `found` still has the last one that was read.
  is_readable = @saved.found is not none and not @saved.is_unreadable
  match found {
    :backup(kept) if kept.is_newer_than_save() or not is_readable => restore(kept)
    // It's all that she has, so it's reported and kept like any other save that can't be read.
    :unreadable(text) if @saved.found is none and not @saved.is_unreadable => {
      _ = Storage.set(:local, storage_key, text)
      @saved.read_again()
    }
    :unavailable => @backup_news = :unavailable
    else => if backup.latest?.practice != @saved.found { back_up() }
  }

  @is_ready = true
}

// A save can be damaged while the page is open too, and her next step would replace the backup.
task recover_from_damage {
  run while @saved.is_unreadable

  @is_ready = false
}

fn restore(kept: Backup) {
  @is_restored = true
  if @saved.is_unreadable { @backup_news = :used }
  if kept.is_older_than_save() {
    // A Step Back may be among the steps that it missed.
    @saved.set(kept.practice.taken_as_revealed())
    back_up()
  } else {
    @saved.set(kept.practice)
    if not @saved.has_failed { kept.stamp_save() }
  }
}

fn back_up() {
  if not @saved.has_failed and @saved.found is some(practice) { backup.make(practice) }
}

pub fn apply(step: Step) {
  if not @is_ready { return }

  // A step is meant for what's on the screen, so it isn't taken if this tab has missed a save.
  (shown, was_unreadable) = (copy @current, @saved.is_unreadable)
  @saved.read_again()
  if @saved.is_unreadable and not was_unreadable { return }  // The backup comes first.

  is_up_to_date = @saved.change(newest => {
    if newest != shown { return false }
    newest.apply(step)
    true
  })

  // If the save is ever lost, the page falls back on `first_practice`, so that has to stay unused.
  if @saved.found?.wall == @first_practice.wall { @first_practice = Practice(new_seed()) }

  if not is_up_to_date {
    toasts.show("This tab was out of date, so that did nothing. It has caught up now.")
    return
  }

  // If the reveal wasn't saved, a reload would offer the same wall as new. So it's taken back
  // before anything is drawn.
  is_first_reveal = shown.stage == :first_try and @current.stage == :first_look
  if is_first_reveal and @saved.has_failed and is_stored_as_new(shown.wall) {
    @saved.set(shown)
    toasts.show(
      "This browser has no room to save your result. Free some, and step back again.",
      kind: :error,
    )
  }

  if @current != shown { back_up() }
}

fn is_stored_as_new(wall: Wall) -> Bool {
  [stored_practice(), backup.latest?.practice].any(kept => {
    kept is some(stored) and stored.wall == wall and stored.stage == :first_try
  })
}

fn stored_practice() -> Practice? {
  json.try_decode<Practice>(try Storage.get(:local, storage_key))
}

pub fn next_wall() { apply(:next_wall(new_seed())) }

pub fn accept_fresh_start() {
  @saved.read_again()
  if not @saved.is_unreadable { return }

  // A slot won't save its own default over unread text, so it's given another.
  shown = copy @current
  @first_practice = Practice(new_seed())
  @saved.set(shown)
  back_up()
}

pub fn dismiss_backup_news() { @backup_news = none }

pub fn start_over() {
  @saved.set(Practice(new_seed()))
  back_up()
}
