// A button that scrolls the page or closes a dialog can leave the patch under the pointer.
import test_tabs { BoundingBox, BrowserTab, css, wait }
import ./page_helpers { click_at, drag_down, drag_to, open_sample, saved_in, step_back_with }
import ./rules/geometry { Point }
import ./rules/sample { sample_wall }

with test_tabs

test "a double click on Next wall doesn't mark the new wall" {
  tab = step_back_with(_ => (0, 0))
  tab.click("Your tip and next wall")
  wait(2s)
  _ = tab.bounding_box("Next wall")  // This asks for a browser that has a layout.
  tab.double_click("Next wall")
  expect saved_in(tab).wall_number == 2 and saved_in(tab).marks == []
}

// The middle of a box, in the window's pixels.
fn middle_of(box: BoundingBox) -> (F64, F64) { (box.x + box.width / 2.0, box.y + box.height / 2.0) }

test "the second half of a double press never marks the patch, though a later press there does" {
  set_time_limit(3m)
  (opener, button) =
    each(("Your tip and next wall", "Next wall"), ("Start over", "Erase"), ("Start over", "Cancel"))
  is_touch = each(false, true)

  tab = step_back_with(_ => (0, 0))
  if opener == "Start over" {
    tab.resize(600, 1600)  // In this window, the whole dialog is over the patch.
    tab.click("Next wall")
  }

  tab.click(opener)
  wait(2s)
  spot = middle_of(tab.bounding_box(button))
  if is_touch { tab.tap(button) } else { tab.click(button) }

  wait(200ms)
  press_patch_at(tab, spot, is_touch)
  expect saved_in(tab).marks.size == 0

  wait(1s)
  press_patch_at(tab, spot, is_touch)
  expect saved_in(tab).marks.size == 1
}

// Where a spot in the window is on the wall, while the lift is at patch A.
fn wall_place_of(tab: BrowserTab, spot: (F64, F64)) -> (F64, F64) {
  (box, patch) = (tab.bounding_box(css(".patch")), saved_in(tab).wall.patches[0])
  x = F64(patch.left) + (spot.0 - box.x) * 1600.0 / box.width
  y = F64(patch.top) + (spot.1 - box.y) * 1600.0 / box.width
  (x, y)
}

fn press_patch_at(tab: BrowserTab, spot: (F64, F64), is_touch: Bool) {
  (x, y) = wall_place_of(tab, spot)
  if is_touch {
    tab.finger_down(css(".patch"), x, y)
    tab.finger_up()
  } else {
    tab.point_at(css(".patch"), x, y)
    tab.pointer_down()
    tab.pointer_up()
  }
}

test "a double click on Step Back doesn't start a touch-up" {
  set_time_limit(3m)
  tab = open_sample(marks: sample_wall().points)
  tab.resize(768, 1000)  // In this window, one button takes the other's place.
  spot = tab.bounding_box("Step Back")
  tab.double_click("Step Back")
  expect saved_in(tab).stage == :first_look and tab.bounding_box("Touch up patch A").overlaps(spot)
}

test "a double click on Undo takes back the Step Back, and no mark" {
  set_time_limit(3m)
  tab = step_back_with(_ => (0, 0))
  tab.resize(768, 1000)  // In this window, one Undo takes the other's place.
  spot = tab.bounding_box("Undo")
  tab.double_click("Undo")
  expect saved_in(tab).stage == :retry and saved_in(tab).marks == sample_wall().points
  expect tab.bounding_box("Undo").overlaps(spot)
}

// Steps back, scrolls down and presses Undo. Returns the point that's then under the pointer.
fn undo_from_below(tab: BrowserTab) -> Point {
  tab.click("Step Back")
  tab.scroll_by(css(".verdict"), 0.0, 300.0)
  wait(2s)
  spot = middle_of(tab.bounding_box("Undo"))
  tab.click("Undo")
  wait(200ms)
  (x, y) = wall_place_of(tab, spot)
  Point { x: x.to_int_clamped(0, 6000), y: y.to_int_clamped(0, 4000) }
}

test "a shaky double click on Undo doesn't move a mark, though a later drag there does" {
  set_time_limit(3m)
  tab = open_sample(marks: sample_wall().points)
  tab.resize(1600, 950)  // In this window, Undo is below the patch.
  under = undo_from_below(tab)
  wait(1s)
  drag_to(tab, sample_wall().points[0], under)
  marks = saved_in(tab).marks

  again = undo_from_below(tab)
  drag_down(tab, again.x, again.y, 5)
  expect saved_in(tab).marks == marks

  wait(1s)
  drag_down(tab, again.x, again.y, 5)
  expect saved_in(tab).marks[0] == Point { ..under, y: under.y + 5 }
}

test "a mark can be dragged as soon as it's placed" {
  tab = open_sample()
  click_at(tab, 500, 600)
  drag_down(tab, 500, 600, 100)
  expect saved_in(tab).marks == [Point { x: 500, y: 700 }]
}
