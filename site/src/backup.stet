// A copy of the save that outlasts a crash. A browser that's killed loses its latest writes to
// `:local`, but not its files. So each backup is a file, whose stamp is also put in `:local`, just
// after the save. If the stamp there is older than the file's, then so is the save.
import browser
import json { Json }
import widgets/toasts
import ./rules/practice { Practice }

const file_key = "practice.backup"
const stamp_key = "practice.stamp"

const most_reads = 3

pub data Backup { stamp: Int, practice: Practice }

Backup is Json { is_saved = true }

pub type Found = backup(Backup) | missing | unreadable(Text) | unavailable

// The last one that this tab read or made.
pub var latest: Backup? = none

var needs_writing = false
var has_failed = false

fn stored_stamp() -> Int { Storage.get(:local, stamp_key)?.to_int() else 0 }

pub fn Backup.is_newer_than_save(self) -> Bool { @stamp > stored_stamp() }

pub fn Backup.is_older_than_save(self) -> Bool { @stamp < stored_stamp() }

// If there's no room for this, the backup only gets restored once more.
pub fn Backup.stamp_save(self) { _ = Storage.set(:local, stamp_key, "{@stamp}") }

pub fn fetch() -> Found {
  for attempt in 0..most_reads {
    if attempt > 0 { await sleep(500ms) }
    text = match await Storage.get_file(file_key) {
      :found(file) => await Files.read_text(file) else continue
      :missing => return :missing
      :failed(_) => continue
    }

    backup = json.try_decode<Backup>(text) else return :unreadable(text)
    @latest = backup
    return :backup(backup)
  }

  :unavailable
}

// `practice` has just been saved.
pub fn make(practice: Practice) {
  // The clock keeps the stamps in order if the last one is lost, and counting does if it's set
  // back.
  last_stamp = max(stored_stamp(), @latest?.stamp else 0)
  backup = Backup { stamp: max(Clock.now().ms(), last_stamp + 1), practice }
  backup.stamp_save()
  (@latest, @needs_writing) = (backup, true)
  write_latest()
}

// Steps that come faster than the disk, as from a held key, share one write.
action write_latest() {
  queue if running

  if not @needs_writing { return }
  @needs_writing = false
  text = json.encode(@latest else panic("there's no backup to write"))
  is_written = await Storage.set_file(file_key, File([text], "backup.json"))
  if not is_written and not @has_failed {
    toasts.show(
      "This browser couldn’t back up your practice, so a crash could lose your latest steps.",
      kind: :warning,
    )
  }

  @has_failed = not is_written
}
