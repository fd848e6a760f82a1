// Notices the second half of a double click or tap. The first half can scroll the page or close a
// dialog, and so leave the patch under the pointer.

// The two halves are within this many milliseconds, and this many pixels.
const longest_pause = 500.0
const farthest_move = 24.0

var last_release: PointerEvent? = none

pub fn note_release(event: PointerEvent) { @last_release = event }

pub fn is_second_half(press: PointerEvent) -> Bool {
  release = @last_release else return false
  press.time_stamp - release.time_stamp <= longest_pause
    and (press.client_x - release.client_x).hypot(press.client_y - release.client_y)
      <= farthest_move
}
