// Settles which of the save and its backup she goes on with, and what she's told of that. It does
// so as the page opens, and again whenever the save is found damaged.
import ./backup { Backup, Found }
import ./save

// It goes from `reading_backup` to one of the other four, and back if the save is damaged later.
type Recovery = reading_backup | save_kept | backup_unavailable | restored | restored_over_damage

var recovery = Recovery.reading_backup

// Until the backup has been read, the save may be out of date, so it mustn't be shown or changed.
pub live is_ready = @recovery != :reading_backup

task recover {
  run while not @is_ready

  found = await backup.fetch()
  save.read_again()
  @recovery = settle(found)
}

// Her next step would replace the backup, so that has to be read first.
task recover_from_damage {
  run while save.condition == :damaged

  @recovery = :reading_backup
}

// Each kind of backup, against each kind of save.
fn settle(found: Found) -> Recovery {
  match (found, save.condition) {
    (:backup(kept), :readable) if not kept.is_newer_than_save() => keep_save()
    (:backup(kept), :readable | :missing) => {
      restore(kept)
      :restored
    }
    (:backup(kept), :damaged) => {
      restore(kept)
      :restored_over_damage
    }
    // It's all that she has, so it's reported and kept like any other save that can't be read.
    (:unreadable(text), :missing) => {
      save.replace_text(text)
      :save_kept
    }
    (:unreadable(_) | :missing, _) => keep_save()
    (:unavailable, _) => :backup_unavailable
  }
}

fn keep_save() -> Recovery {
  if not save.is_backed_up() { save.back_up() }
  :save_kept
}

fn restore(kept: Backup) {
  if kept.is_older_than_save() {
    // A Step Back may be among the steps that it missed.
    save.replace(kept.practice.taken_as_revealed())
    save.back_up()
  } else {
    save.replace(kept.practice)
    if not save.has_failed { kept.stamp_save() }
  }
}

pub type Notice = fresh_start | backup_used | backup_unavailable

// Her first mark or dismissing the notice ends a fresh start, by saving over the damaged text or
// failing to.
pub live notices = notices_for(@recovery, save.condition == :damaged and not save.has_failed)

table notices_for(stage: Recovery, has_damaged_text: Bool) -> List<Notice> {
  :reading_backup       | _     => []
  :save_kept            | false => []
  :save_kept            | true  => [:fresh_start]
  :backup_unavailable   | false => [:backup_unavailable]
  :backup_unavailable   | true  => [:fresh_start, :backup_unavailable]
  :restored             | _     => []
  :restored_over_damage | _     => [:backup_used]
}

pub fn dismiss(notice: Notice) {
  match notice {
    :fresh_start => accept_fresh_start()
    :backup_used => @recovery = :restored
    :backup_unavailable => @recovery = :save_kept
  }
}

fn accept_fresh_start() {
  save.read_again()
  if save.condition != :damaged { return }  // Another tab has saved since.

  save.replace_damaged()
  save.back_up()
}
