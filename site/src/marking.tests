import test_tabs { BrowserTab, css, wait }
import ./page_helpers { click_at, open_sample, pause_and_click, place_of, press_at, saved_in }
import ./rules/geometry { Point }
import ./rules/sample { sample_wall }

with test_tabs

test "a patch takes three marks, and then the lift can move" {
  tab = open_sample()
  click_at(tab, 500, 600)
  click_at(tab, 1000, 1000)
  expect tab.texts(css(".prompt")) == ["Mark point 3. Which scribbles is it near?"]
  expect tab.texts(css(".target.next")) == ["3"] and tab.is_disabled("Next patch")

  click_at(tab, 1500, 1400)
  click_at(tab, 400, 1600)
  expect tab.texts(css(".mark")) == ["1", "2", "3"] and tab.is_disabled("Step Back")
  expect tab.texts(css(".progress")) == ["3 of 18 points marked. Drag a mark to move it."]

  pause_and_click(tab, "Next patch")
  expect tab.attribute(css(".patch"), "viewBox") == "2200 200 1600 1600"
  expect tab.count(css(".mark")) == 0 and tab.texts(css(".target")) == ["4", "5", "6"]

  pause_and_click(tab, "Patch A")
  expect place_of(tab, 2) == "translate(1000 1000)"
}

test "a second click on a mark leaves it alone, and a drag moves it" {
  tab = open_sample()
  click_at(tab, 500, 600)
  click_at(tab, 520, 600)
  expect tab.count(css(".mark")) == 1 and place_of(tab, 1) == "translate(500 600)"

  press_at(tab, 540, 600)
  tab.point_at(css(".patch"), 840.0, 700.0)
  tab.pointer_up()
  tab.reload()
  expect tab.count(css(".mark")) == 1 and place_of(tab, 1) == "translate(800 700)"
}

test "a click within 7.5 cm of a mark is a click on it, and one beyond that makes the next mark" {
  (x, made) = each<(Int, List<Point>)>((1075, []), (1076, [Point { x: 1076, y: 1000 }]))
  tab = open_sample()
  click_at(tab, 1000, 1000)
  wait(1s)
  click_at(tab, x, 1000)
  expect saved_in(tab).marks == [Point { x: 1000, y: 1000 }] + made
}

test "a mark that's dropped outside the patch goes back" {
  tab = open_sample()
  click_at(tab, 500, 600)
  press_at(tab, 500, 600)
  tab.point_at(css(".patch"), 100.0, 600.0)
  tab.pointer_up()
  expect place_of(tab, 1) == "translate(500 600)"
}

test "a touch that's interrupted makes no mark, and a second finger is ignored" {
  tab = open_sample()
  tab.finger_down(css(".patch"), 500.0, 600.0)
  tab.cancel_touch()
  expect tab.count(css(".mark")) == 0

  tab.finger_down(css(".patch"), 1000.0, 1000.0)
  tab.finger_down(css(".patch"), 500.0, 600.0, finger: 2)
  tab.finger_up(finger: 2)
  tab.finger_up()
  expect tab.count(css(".mark")) == 1 and place_of(tab, 1) == "translate(1000 1000)"
}

test "marks land on the same spot in any window, and stay there as it's resized" {
  tab = open_sample()
  click_at(tab, 503, 611)
  tab.resize(390, 900)
  click_at(tab, 1007, 993)
  tab.resize(1900, 1100)
  click_at(tab, 1501, 1399)
  expect place_of(tab, 1) == "translate(503 611)"
  expect place_of(tab, 2) == "translate(1007 993)"
  expect place_of(tab, 3) == "translate(1501 1399)"
}

test "a window that's resized in the middle of a drag doesn't shift the mark" {
  tab = open_sample()
  click_at(tab, 500, 600)
  press_at(tab, 540, 600)
  tab.resize(1900, 1100)
  tab.point_at(css(".patch"), 843.0, 711.0)
  tab.pointer_up()
  expect place_of(tab, 1) == "translate(803 711)"
}

test "a patch can be marked from the keyboard" {
  tab = open_sample()
  tab.focus(css("#patch"))
  for key in ["left", "left", "shift+down", "enter", "enter"] { tab.press(key) }
  expect tab.count(css(".mark")) == 1 and place_of(tab, 1) == "translate(900 1010)"

  for _ in 0..20 { tab.press("up") }
  for key in ["enter", "right", "enter"] { tab.press(key) }
  expect place_of(tab, 3) == "translate(950 210)"

  for key in ["n", "right", "enter"] { tab.press(key) }
  expect place_of(tab, 4) == "translate(3050 1000)"

  for key in ["ctrl+z", "p", "s"] { tab.press(key) }
  expect tab.texts(css(".mark")) == ["1", "2", "3"] and tab.has_text(css(".progress"), "3 of 18")
}

test "an arrow with Ctrl, Alt or Meta brings up no crosshairs" {
  tab = open_sample()
  tab.press_in(css("#patch"), each("ctrl+down", "alt+down", "meta+down"))
  expect tab.count(css(".guides")) == 0
  tab.press("down")
  expect tab.count(css(".guides")) == 1
}

test "her first Enter aims at the patch's middle, the second marks it, and a third does nothing" {
  tab = open_sample()
  tab.press_in(css("#patch"), "enter")
  expect tab.attribute(css(".guides"), "transform") == "translate(1000 1000)"
  expect tab.count(css(".mark")) == 0
  for _ in 0..2 {
    tab.press("enter")
    expect saved_in(tab).marks == [Point { x: 1000, y: 1000 }]
  }
}

test "stepping back in the middle of a drag drops the mark where it was" {
  tab = open_sample(marks: sample_wall().points)
  press_at(tab, 500, 600)
  tab.point_at(css(".patch"), 800.0, 700.0)
  tab.press("s")
  tab.pointer_up()
  expect place_of(tab, 1) == "translate(500 600)" and tab.count(css(".stamp.passed")) == 1
}

test "an early mark can be moved from the keyboard without losing the later ones" {
  tab = open_sample(marks: sample_wall().points)
  tab.focus(css("#patch"))
  for key in ["m", "right", "shift+up", "enter"] { tab.press(key) }
  expect place_of(tab, 1) == "translate(550 590)" and tab.has_text(css(".progress"), "18 of 18")
}

type MarkIndex = Int where 0 <= it < 18
type InPatch = Int where 0 <= it <= 1600

// Goes as far as it can toward `distance` without passing it.
fn travel(tab: BrowserTab, distance: Int, back: Str, forward: Str) {
  key = if distance < 0 { back } else { forward }
  for _ in 0..distance.abs() / 50 { tab.press(key) }
  for _ in 0..distance.abs() % 50 / 10 { tab.press("shift+{key}") }
}

test "the keys can move any mark to any centimeter of its patch, and the others stay put" (
  index: MarkIndex,
  last: MarkIndex,
  x: InPatch,
  y: InPatch,
) {
  (marks, patch) = (sample_wall().points[..max(index, last) + 1], sample_wall().patches[index / 3])
  tab = open_sample(marks: marks)
  tab.focus(css("#patch"))
  for _ in 0..index / 3 { tab.press("n") }
  for _ in 0..=index % 3 { tab.press("m") }
  travel(tab, patch.left + x - marks[index].x, "left", "right")
  travel(tab, patch.top + y - marks[index].y, "up", "down")
  tab.press("enter")

  moved = saved_in(tab).marks
  expect (moved[index].x - patch.left - x).abs() < 10
    and (moved[index].y - patch.top - y).abs() < 10
  expect moved[..index] == marks[..index] and moved[index + 1..] == marks[index + 1..]
}

test "the arrows go back to aiming once she lets go of a mark, or leaves its patch" {
  tab = open_sample(marks: sample_wall().points[..5])
  tab.focus(css("#patch"))
  for key in ["n", "m", "m", "m"] { tab.press(key) }
  expect tab.attribute(css(".guides"), "transform") == "translate(2500 600)"

  for key in each<List<Text>>(["enter"], ["escape"], ["p", "n"]) { tab.press(key) }
  expect tab.count(css(".guides")) == 0

  for key in ["down", "enter"] { tab.press(key) }
  expect place_of(tab, 4) == "translate(2500 600)" and place_of(tab, 6) == "translate(3000 1050)"
}

test "no mark can be picked while the answer shows" {
  tab = open_sample(marks: sample_wall().points)
  for key in ["m", "s", "m"] { tab.press_in(css("#patch"), key) }
  expect tab.count(css(".true-point")) == 3 and tab.count(css(".guides")) == 0
}
