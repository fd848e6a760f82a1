// Keeps a double click or tap from pressing two different things. Its first half can change the
// page, scroll it or open a dialog, and so leave something else under the pointer.
//
// Stet's own guard ends half a second after the first click, which is too soon for a slow tap. This
// one goes by when she made each press, however long the page took to hear of it.
import browser

// The two halves are within this many milliseconds, and this many pixels.
const longest_pause = 500.0
const farthest_move = 24.0

// For this long, Erase ignores a press where Start over was.
const longest_pause_before_erasing = 1000.0

// What can be pressed. A dialog's backdrop counts as the dialog.
const pressable = "button:enabled, .patch, .zoomable-frame, dialog"

data Press {
  down: PointerEvent,
  up: PointerEvent? = none,
  thing: Element?,
  is_ignored: Bool,

  // The browser's own stamps on `down` and on its latest event, by which a click finds its press.
  first_stamp: F64,
  last_stamp: F64,
}

// Oldest first. A busy page can hear of later presses before it gets an earlier one's click.
var recent: List<Press> = []

const most_recent = 16

// Her latest release of Start over, as that button heard it.
var start_over_release: PointerEvent? = none

pub fn note_press(down: PointerEvent) {
  event = browser_event_of(down)
  (thing, stamp) = (thing_of(event), event.time_stamp)
  is_ignored = spills_over(@recent, down, thing)
  if @recent.size >= most_recent { @recent.remove(0) }
  @recent.push(Press { down, thing, is_ignored, first_stamp: stamp, last_stamp: stamp })
}

pub fn note_release(up: PointerEvent) {
  index = @recent.find_last_where(press => press.down.id == up.id and press.up is none) else return
  @recent[index].up = up
  @recent[index].last_stamp = browser_event_of(up).time_stamp
}

pub fn note_start_over(up: PointerEvent) { @start_over_release = up }

// These come before any button's handler, including those of Stet's widgets.
task screen_clicks {
  window.on_mousedown(event => screen(event), capture: true)
  window.on_click(event => screen(event), capture: true)
  window.on_dblclick(event => screen(event), capture: true)
  await until false
}

// A tap's click goes to whatever is there by then, which may not be what her finger came down on.
fn screen(event: MouseEvent) {
  (thing, stamp) = (thing_of(event), event.time_stamp)
  index = @recent.find_last_where(press => press.first_stamp <= stamp) else return
  press = copy @recent[index]

  // A click that comes from a key or a screen reader has no press.
  if event.detail == 0 or stamp - press.last_stamp > longest_pause { return }

  if press.is_ignored
      or is_other(press.thing, thing)
      or spills_over(@recent[..index], press.down, thing) {
    event.prevent_default()
    event.stop_immediate_propagation()
  } else {
    @recent[index].thing = thing  // A browser may give a near miss to a button.
  }
}

fn browser_event_of(event: PointerEvent) -> Event {
  browser.event_of(event.handle) else panic("its handler has ended")
}

fn thing_of(event: Event) -> Element? { event.target_element?.closest(pressable) }

fn is_other(pressed: Element?, thing: Element?) -> Bool {
  pressed is some(element) and thing != element
}

// Whether a press on `thing` is the second half of an earlier one that pressed something else.
fn spills_over(earlier: [Press], down: PointerEvent, thing: Element?) -> Bool {
  if thing?.matches(".confirm .danger") == true and is_where_start_over_was(down) { return true }
  earlier.any(it => not it.is_ignored and is_other(it.thing, thing) and follows(it, down))
}

fn follows(first: Press, down: PointerEvent) -> Bool {
  up = first.up else return false
  down.time_stamp - up.time_stamp <= longest_pause
    and (down.client_x - up.client_x).hypot(down.client_y - up.client_y) <= farthest_move
}

fn is_where_start_over_was(down: PointerEvent) -> Bool {
  up = @start_over_release else return false
  if down.time_stamp - up.time_stamp > longest_pause_before_erasing { return false }

  // This is measured from the button's top left corner.
  (x, y) = (up.x + down.client_x - up.client_x, up.y + down.client_y - up.client_y)
  -farthest_move <= x <= up.width + farthest_move
    and -farthest_move <= y <= up.height + farthest_move
}

// The patch acts on a press before there's any click, so it asks these two for itself.
pub fn is_second_half(down: PointerEvent) -> Bool { first_half_of(down) is not none }

pub fn began_off_patch(down: PointerEvent) -> Bool {
  first = first_half_of(down) else return false
  first.thing?.matches(".patch") != true or first.is_ignored
}

fn first_half_of(down: PointerEvent) -> Press? {
  latest = try @recent.last_where(press => press.up is not none)
  if follows(latest, down) { latest } else { none }
}
