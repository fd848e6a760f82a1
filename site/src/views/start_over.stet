// The button that erases her practice, once she has confirmed it.
import widgets/dialog
import ../session
import ./presses { HoldOff }

// Erase can come up under her finger, and can't be undone. So for this many milliseconds, which is
// longer than any double tap, it ignores a press where Start over was.
const pause_before_erasing = 1000.0
const erase_button = ".confirm .danger"

pub view StartOver() {
  <button class="ghost small" on.pointerup={hold_off_erasing(event)} on.click={ask_to_start_over()}>
    "Start over"
  </button>
}

fn hold_off_erasing(release: PointerEvent) {
  presses.hold_off(HoldOff { selector: erase_button, release, pause: pause_before_erasing })
}

action ask_to_start_over() {
  skip if running

  detail = "This erases your level, your habits and your walls."
  if await dialog.confirm("Start over?", detail: detail, accept: "Erase", is_destructive: true) {
    session.start_over()
  }
}
