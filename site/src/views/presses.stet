// Notices the second half of a double click or tap. The first half can scroll the page or close a
// dialog, and so leave the patch under the pointer.

// The two halves are within this many milliseconds, and this many pixels.
const longest_pause = 500.0
const farthest_move = 24.0

var last_release: PointerEvent? = none
var last_patch_release_time: F64? = none

pub fn note_release(event: PointerEvent) { @last_release = event }

pub fn note_patch_release(event: PointerEvent) { @last_patch_release_time = event.time_stamp }

pub fn began_off_patch(press: PointerEvent) -> Bool {
  is_second_half(press) and @last_release?.time_stamp != @last_patch_release_time
}

pub fn is_second_half(press: PointerEvent) -> Bool {
  release = @last_release else return false
  press.time_stamp - release.time_stamp <= longest_pause
    and (press.client_x - release.client_x).hypot(press.client_y - release.client_y)
      <= farthest_move
}
