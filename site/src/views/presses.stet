// Keeps a double click or tap from pressing two different controls. Its first half can change the
// page, scroll it or open a dialog, and so leave something else under the pointer.
//
// Stet's own guard ends half a second after the first click, which is too soon for a slow tap. This
// one goes by when she made each press, however long the page took to hear of it. So it has to hear
// of every press, by `note_press` and `note_release`.
import browser

// The two halves are within this many milliseconds, and this many pixels.
const longest_pause = 500.0
const farthest_move = 24.0

// A press has its times on two clocks, which are never compared with each other. They agree for a
// person, but in a page test the page's clock is simulated, and the browser's may be real.
data Press {
  // Their `time_stamp`s are on the page's clock, which measures the pause between two presses.
  down: PointerEvent,
  up: PointerEvent? = none,

  // When it went down, and when it was last heard of, on the browser's clock. A click has only that
  // clock, so it finds its press by these.
  browser_start: F64,
  browser_end: F64,

  // This is none if she missed every control.
  control: Element?,
  is_ignored: Bool,
}

// Oldest first. The latest press isn't enough, since a busy page can hear of later ones before it
// gets an earlier one's click.
var recent: List<Press> = []

// This only keeps the list from growing. A click is judged by its own press and those of the half
// second before, and 16 leaves room for those and for a dozen or so that overtake it.
const most_recent = 16

// A selector for all that can be pressed. A dialog's backdrop counts as the dialog.
var controls: Text = "button:enabled, dialog"

// Stops the clicks that she didn't mean, for as long as it runs. `surfaces` are selectors for
// anything else that takes presses, besides buttons and dialogs.
pub fn guard(surfaces: [Str]) {
  for surface in surfaces { @controls.add(", {surface}") }

  // These come before any button's handler, including those of Stet's widgets.
  window.on_mousedown(event => stop_unless_meant(event), capture: true)
  window.on_click(event => stop_unless_meant(event), capture: true)
  window.on_dblclick(event => stop_unless_meant(event), capture: true)
  await until false
}

pub fn note_press(down: PointerEvent) {
  event = browser_event_of(down)
  (control, stamp) = (control_under(event), event.time_stamp)
  is_ignored = should_ignore(down, control, @recent)
  if @recent.size >= most_recent { @recent.remove(0) }
  @recent.push(Press { down, browser_start: stamp, browser_end: stamp, control, is_ignored })
}

pub fn note_release(up: PointerEvent) {
  index = @recent.find_last_where(press => press.down.id == up.id and press.up is none) else return
  @recent[index].up = up
  @recent[index].browser_end = browser_event_of(up).time_stamp
}

fn browser_event_of(event: PointerEvent) -> Event {
  browser.event_of(event.handle) else panic("its handler has ended")
}

fn control_under(event: Event) -> Element? { event.target_element?.closest(@controls) }

// A tap's click goes to whatever is there by then, which may not be what her finger came down on.
fn stop_unless_meant(click: MouseEvent) {
  index = press_behind(click) else return
  (press, clicked) = (copy @recent[index], control_under(click))

  // A browser may give a near miss to a button, so the press is judged again as one on that.
  is_meant = not press.is_ignored
    and not press.was_on_other_than(clicked)
    and not should_ignore(press.down, clicked, @recent[..index])
  if is_meant {
    @recent[index].control = clicked
  } else {
    click.prevent_default()
    click.stop_immediate_propagation()
  }
}

// Where the press that made this click is in `recent`. A key or a screen reader clicks without one.
fn press_behind(click: MouseEvent) -> Int? {
  if click.detail == 0 { return none }

  stamp = click.time_stamp
  index = try @recent.find_last_where(press => press.browser_start <= stamp)
  if stamp - @recent[index].browser_end > longest_pause { none } else { index }
}

// A press does nothing if it's held off, or if it's the second half of one that pressed another
// control. A first half that was itself ignored pressed nothing.
fn should_ignore(down: PointerEvent, control: Element?, earlier: [Press]) -> Bool {
  is_held_off(down, control) or earlier.any(first => {
    not first.is_ignored and first.was_on_other_than(control) and first.is_first_half_of(down)
  })
}

// This is false if it missed every control, so that she can try again at once.
fn Press.was_on_other_than(self, other: Element?) -> Bool {
  @control is some(control) and other != control
}

fn Press.is_first_half_of(self, down: PointerEvent) -> Bool {
  up = @up else return false
  down.time_stamp - up.time_stamp <= longest_pause
    and (down.client_x - up.client_x).hypot(down.client_y - up.client_y) <= farthest_move
}

// For `pause` milliseconds after a button has heard `release`, the controls that match `selector`
// ignore a press on or near where that button was.
pub data HoldOff { selector: Text, release: PointerEvent, pause: F64 }

var latest_hold_off: HoldOff? = none

// This is for a button that brings up a control which is too costly to press by mistake.
pub fn hold_off(hold: HoldOff) { @latest_hold_off = hold }

fn is_held_off(down: PointerEvent, control: Element?) -> Bool {
  hold = @latest_hold_off else return false
  up = hold.release
  if control?.matches(hold.selector) != true or down.time_stamp - up.time_stamp > hold.pause {
    return false
  }

  // This is measured from the button's top left corner.
  (x, y) = (up.x + down.client_x - up.client_x, up.y + down.client_y - up.client_y)
  -farthest_move <= x <= up.width + farthest_move
    and -farthest_move <= y <= up.height + farthest_move
}

// A surface that acts on a press before there's any click has to ask these two for itself.
pub fn is_second_half(down: PointerEvent) -> Bool { first_half_of(down) is not none }

// Whether this is a second half, whose first half was off the surface or was ignored.
pub fn began_off(surface: Str, down: PointerEvent) -> Bool {
  first = first_half_of(down) else return false
  first.control?.matches(surface) != true or first.is_ignored
}

fn first_half_of(down: PointerEvent) -> Press? {
  latest = try @recent.last_where(press => press.up is not none)
  if latest.is_first_half_of(down) { latest } else { none }
}
