// What kind of result the answer on the screen is.
import ./practice { Practice }

// The first three are for a try that counts. `passed_with_strays` is a wall that the logbook calls
// passed, because a page from before strays counted either judged it or has saved it since.
pub type WallResult = passed | passed_with_strays | failed | retried | touched_up

pub fn result_of(practice: Practice) -> WallResult {
  if not practice.stage.counts {
    if practice.touch_up is none { :retried } else { :touched_up }
  } else if practice.logbook.last()?.has_passed() != true {
    :failed
  } else if practice.shown_strays().is_empty() {
    :passed
  } else {
    :passed_with_strays
  }
}
