// The first half of a double click or tap can put something else under the pointer, by changing the
// page, scrolling it, or opening or closing a dialog. test/double_tap.py tries many more buttons.
import test_tabs { BrowserTab, css, open_blank_tab, wait }
import ./page_helpers {
  click_at, drag_down, drag_to, is_at_work, on_screen, open_after, open_sample, saved_in,
  selected_in, step_back_with, words_in,
}
import ./rules/geometry { Point }
import ./rules/sample { sample_wall }

with test_tabs

// A place in the window, in pixels.
data Spot { x: F64, y: F64 }

// `across` is the share of the way from the target's left edge to its right.
fn spot_on(tab: BrowserTab, target: Str, across: F64 = 0.5) -> Spot {
  box = tab.bounding_box(target)
  Spot { x: box.x + box.width * across, y: box.y + box.height / 2.0 }
}

fn is_under(tab: BrowserTab, target: Str, spot: Spot) -> Bool {
  box = tab.bounding_box(target)
  box.x <= spot.x <= box.x + box.width and box.y <= spot.y <= box.y + box.height
}

// Scrolls until the target is this far from the window's top, or as near as the page allows.
fn scroll_until(tab: BrowserTab, target: Str, top: F64) {
  tab.scroll_by(css("h1"), 0.0, tab.bounding_box(target).y - tab.bounding_box(css("html")).y - top)
  wait(1s)
}

// Taps or clicks whatever is at this spot.
fn press_spot(tab: BrowserTab, spot: Spot, is_touch: Bool = true) {
  front = css(if tab.count(css("dialog")) > 0 { "dialog" } else { "html" })
  box = tab.bounding_box(front)
  (x, y) = (spot.x - box.x, spot.y - box.y)
  if is_touch {
    tab.finger_down(front, x, y)
    wait(60ms)
    tab.finger_up()
  } else {
    tab.point_at(front, x, y)
    tab.pointer_down()
    tab.pointer_up()
  }
}

fn double_tap(tab: BrowserTab, spot: Spot, pause: Duration) {
  press_spot(tab, spot)
  wait(pause)
  press_spot(tab, spot)
}

test "a double click on Step Back doesn't start a touch-up" {
  set_time_limit(3m)
  tab = open_sample(marks: sample_wall().points)
  tab.resize(768, 1000)  // In this window, one button takes the other's place.
  spot = tab.bounding_box("Step Back")
  tab.double_click("Step Back")
  expect saved_in(tab).stage == :first_look and tab.bounding_box("Touch up patch A").overlaps(spot)
}

test "a double tap on Step Back shows the answer, and a later tap on Retry clears her marks" {
  set_time_limit(3m)
  tab = on_screen(open_sample(marks: sample_wall().points), 820, 1180)
  (across, below) = each((0.1, "Retry this wall"), (0.5, "Touch up patch A"))
  spot = spot_on(tab, "Step Back", across: across)
  double_tap(tab, spot, each(150ms, 300ms, 480ms))
  expect saved_in(tab).stage == :first_look and saved_in(tab).marks == sample_wall().points
  expect is_under(tab, below, spot)

  wait(1s)
  press_spot(tab, spot_on(tab, "Retry this wall"))
  expect saved_in(tab).marks == []
}

test "a double click on Undo takes back the Step Back, and no mark" {
  set_time_limit(3m)
  tab = step_back_with(_ => (0, 0))
  tab.resize(768, 1000)  // In this window, one Undo takes the other's place.
  spot = tab.bounding_box("Undo")
  tab.double_click("Undo")
  expect saved_in(tab).stage == :retry and saved_in(tab).marks == sample_wall().points
  expect tab.bounding_box("Undo").overlaps(spot)
}

test "a double tap on the answer's Undo takes off no mark, and one on the marking Undo takes two" {
  set_time_limit(3m)
  tab = on_screen(open_sample(marks: sample_wall().points), 390, 800)
  (spot, top) = (spot_on(tab, "Undo"), tab.bounding_box("Undo").y)
  tab.click("Step Back")
  scroll_until(tab, "Undo", top)
  pause = each(150ms, 300ms, 480ms)
  double_tap(tab, spot, pause)
  expect tab.count(css(".stamp")) == 0 and tab.has_text(css(".progress"), "18 of 18")

  wait(1s)
  double_tap(tab, spot, pause)
  expect tab.has_text(css(".progress"), "16 of 18")
}

test "a double tap on the way to her tip doesn't press Next wall" {
  set_time_limit(3m)
  tab = on_screen(step_back_with(_ => (0, 0)), 1180, 820)
  scroll_until(tab, "Your tip and next wall", 450.0)
  spot = spot_on(tab, "Your tip and next wall", across: 0.75)
  double_tap(tab, spot, each(150ms, 300ms, 480ms))
  expect words_in(tab, "#wall-title") == ["Wall 1: the whale"]
  expect tab.is_focused(css("#report")) and is_under(tab, "Next wall", spot)
}

test "a tap that makes a mark, and so removes a notice, doesn't also press what moves up" {
  set_time_limit(3m)
  tab = on_screen(open_blank_tab(), 390, 900)
  tab.store(:local, "practice", "\{")
  patch = tab.bounding_box(css(".patch"))
  spot = Spot { x: patch.x + 10.0, y: patch.y + patch.height - 35.0 }
  double_tap(tab, spot, each(150ms, 480ms))
  expect is_under(tab, "Undo", spot) and saved_in(tab).marks.size == 1
}

test "a quick click on a neighboring button does nothing, though both stay put" {
  set_time_limit(3m)
  tab = on_screen(open_sample(marks: sample_wall().points), 1280, 800, is_touch: false)
  (pause, stamps) = each((200ms, 0), (1s, 1))
  right_edge = spot_on(tab, "Next patch", across: 1.0)
  left_edge = spot_on(tab, "Step Back", across: 0.0)
  press_spot(tab, Spot { ..right_edge, x: right_edge.x - 3.0 }, is_touch: false)
  expect selected_in(tab) == "B"

  wait(pause)
  press_spot(tab, Spot { ..left_edge, x: left_edge.x + 3.0 }, is_touch: false)
  expect tab.count(css(".stamp")) == stamps and is_at_work(tab, "B", 18) == (stamps == 0)
}

test "a quick press counts if it's by a key, or far from the last, or just after a miss" {
  set_time_limit(3m)
  tab = on_screen(open_sample(marks: sample_wall().points), 1180, 820)
  edge = spot_on(tab, "Step Back", across: 0.98)
  press_spot(tab, Spot { ..edge, x: edge.x + 15.0 })
  press_spot(tab, edge)
  expect saved_in(tab).stage == :first_look

  tab.press_in("Undo", "enter")
  expect saved_in(tab).stage == :retry

  for button in ["Start over", "Erase"] { tab.tap(button) }
  expect saved_in(tab).logbook == []
}

test "a second tap where Start over was doesn't erase, but one that she has waited for does" {
  set_time_limit(3m)
  tab = on_screen(open_after(List.filled(6, 0)), 390, 800)
  before = saved_in(tab)
  scroll_until(tab, "Start over", 433.0)
  spot = spot_on(tab, "Start over", across: 0.25)
  double_tap(tab, spot, each(480ms, 620ms, 850ms))
  expect saved_in(tab) == before and before.level == 7 and is_under(tab, "Erase", spot)

  wait(2s)
  press_spot(tab, spot)
  expect words_in(tab, ".level b") == ["Brush washer"] and saved_in(tab).logbook == []
}

test "a double click on Next wall doesn't mark the new wall" {
  tab = step_back_with(_ => (0, 0))
  tab.click("Your tip and next wall")
  wait(2s)
  _ = tab.bounding_box("Next wall")  // This asks for a browser that has a layout.
  tab.double_click("Next wall")
  expect saved_in(tab).wall_number == 2 and saved_in(tab).marks == []
}

test "the second half of a double press never marks the patch, though a later press there does" {
  set_time_limit(3m)
  (opener, button) =
    each(("Your tip and next wall", "Next wall"), ("Start over", "Erase"), ("Start over", "Cancel"))
  is_touch = each(false, true)

  tab = step_back_with(_ => (0, 0))
  if opener == "Start over" {
    tab.resize(600, 1600)  // In this window, the whole dialog is over the patch.
    tab.click("Next wall")
  }

  tab.click(opener)
  wait(2s)
  spot = spot_on(tab, button)
  if is_touch { tab.tap(button) } else { tab.click(button) }

  wait(200ms)
  expect is_under(tab, css(".patch"), spot)
  press_spot(tab, spot, is_touch: is_touch)
  expect saved_in(tab).marks.size == 0

  wait(1s)
  press_spot(tab, spot, is_touch: is_touch)
  expect saved_in(tab).marks.size == 1
}

// Steps back, scrolls down and presses Undo. Returns the point that's then under the pointer.
fn undo_from_below(tab: BrowserTab) -> Point {
  tab.click("Step Back")
  tab.scroll_by(css(".verdict"), 0.0, 300.0)
  wait(2s)
  spot = spot_on(tab, "Undo")
  tab.click("Undo")
  wait(200ms)
  (box, patch) = (tab.bounding_box(css(".patch")), saved_in(tab).wall.patches[0])
  x = F64(patch.left) + (spot.x - box.x) * 1600.0 / box.width
  y = F64(patch.top) + (spot.y - box.y) * 1600.0 / box.width
  Point { x: x.to_int_clamped(0, 6000), y: y.to_int_clamped(0, 4000) }
}

test "a shaky double click on Undo doesn't move a mark, though a later drag there does" {
  set_time_limit(3m)
  tab = open_sample(marks: sample_wall().points)
  tab.resize(1600, 950)  // In this window, Undo is below the patch.
  under = undo_from_below(tab)
  wait(1s)
  drag_to(tab, sample_wall().points[0], under)
  marks = saved_in(tab).marks

  again = undo_from_below(tab)
  drag_down(tab, again.x, again.y, 5)
  expect saved_in(tab).marks == marks

  wait(1s)
  drag_down(tab, again.x, again.y, 5)
  expect saved_in(tab).marks[0] == Point { ..under, y: under.y + 5 }
}

test "a mark can be dragged as soon as it's placed" {
  tab = open_sample()
  click_at(tab, 500, 600)
  drag_down(tab, 500, 600, 100)
  expect saved_in(tab).marks == [Point { x: 500, y: 700 }]
}
