import json
import test_tabs { BrowserTab, css }
import ./page_helpers {
  click_at, click_marks, drag_down, open_sample, open_saved, pause_and_click, place_of, saved_in,
  words_in,
}
import ./rules/geometry { Point }
import ./rules/logbook { Entry }
import ./rules/sample { sample_wall }
import ./rules/wall { Wall }

with test_tabs

fn open_with_marks(count: Int) -> BrowserTab {
  tab = open_sample()
  click_marks(tab, sample_wall().points[..count])
  tab
}

fn press_keys(tab: BrowserTab, keys: Str) {
  for key in keys.split(' ') { tab.press_in(css("#patch"), key) }
}

test "Undo takes back a move in another patch after a reload, and then the last mark" {
  tab = open_with_marks(4)
  pause_and_click(tab, "Patch A")
  drag_down(tab, 1000, 1000, 300)
  expect place_of(tab, 2) == "translate(1000 1300)"
  pause_and_click(tab, "Patch B")
  tab.reload()

  pause_and_click(tab, "Undo")
  expect place_of(tab, 2) == "translate(1000 1000)" and tab.has_text(css(".progress"), "4 of 18")
  pause_and_click(tab, "Undo")
  expect tab.texts(css(".target")) == ["4", "5", "6"] and tab.has_text(css(".progress"), "3 of 18")
}

test "moves of one mark in a row, by key and by drag, are undone together" {
  tab = open_with_marks(3)
  press_keys(tab, "m right right right")
  drag_down(tab, 650, 600, 100)
  drag_down(tab, 1000, 1000, 200)

  pause_and_click(tab, "Undo")
  expect place_of(tab, 1) == "translate(650 700)" and place_of(tab, 2) == "translate(1000 1000)"
  pause_and_click(tab, "Undo")
  expect place_of(tab, 1) == "translate(500 600)" and tab.texts(css(".mark")) == ["1", "2", "3"]
  pause_and_click(tab, "Undo")
  expect tab.texts(css(".mark")) == ["1", "2"]
}

test "a click on a mark, and a move that ends where it began, leave nothing to undo" {
  tab = open_with_marks(3)
  click_at(tab, 520, 610)
  press_keys(tab, "m m right left")
  pause_and_click(tab, "Undo")
  expect saved_in(tab).marks == sample_wall().points[..2]
}

test "only a placing, another mark's move or an Undo parts two moves of a mark" {
  (between, x) = each(
    ("m m right left enter", 500),
    ("n p", 500),
    ("m m right enter", 550),
    ("m m right enter ctrl+z", 550),
    ("n left enter p", 550),
    ("n left enter ctrl+z p", 550),
  )
  tab = open_sample(marks: sample_wall().points[..3])
  press_keys(tab, "m right enter {between} m right enter")
  expect place_of(tab, 1) == "translate(600 600)"
  pause_and_click(tab, "Undo")
  expect place_of(tab, 1) == "translate({x} 600)"
}

test "Undo moves no mark while the answer shows, and the next try has nothing to undo" {
  tab = open_sample(marks: sample_wall().points)
  drag_down(tab, 500, 600, 100)
  pause_and_click(tab, "Step Back")
  revealed = saved_in(tab)
  tab.press("ctrl+z")
  expect saved_in(tab).marks == revealed.marks and place_of(tab, 1) == "translate(500 700)"

  pause_and_click(tab, "Step Back")
  pause_and_click(tab, each("Retry this wall", "Touch up patch A", "Next wall"))
  expect tab.count(css(".mark")) == 0 and tab.is_disabled("Undo")
  started = saved_in(tab)
  tab.press("ctrl+z")
  expect saved_in(tab) == started
}

test "the manual's keys say what Undo does" {
  tab = open_sample()
  pause_and_click(tab, "Manual")
  expect tab.is_visible("Undo your latest placing, move or Step Back")
}

// Just the fields that a save had before moves were kept, part way into a retry of wall 3.
data EarlySave is json.Json {
  level: Int = 3,
  logbook: List<Entry>,
  wall: Wall,
  wall_number: Int = 3,
  wall_level: Int = 3,
  stage: Text = "retry",
  patch: Int = 2,
  marks: List<Point>,
}

fn early_save() -> Text {
  wall = sample_wall()
  logbook = List.filled_by(3, i => Entry {
    number: i + 1,
    level: i + 1,
    motif: wall.motif,
    marks: wall.points,
    average_miss: 60,
    weaknesses: [],
  })

  json.encode(EarlySave { logbook, wall, marks: wall.points[..7] })
}

test "a save from before moves were kept opens as it was, and is gone once she starts over" {
  set_time_limit(3m)
  tab = open_saved(early_save())
  expect words_in(tab, ".level b, .logbook li b") == ["Apprentice", "Wall 3", "Wall 2", "Wall 1"]
  expect tab.is_visible("Wall 3: the whale") and place_of(tab, 7) == "translate(4500 600)"

  pause_and_click(tab, "Undo")
  expect tab.texts(css(".target")) == ["7", "8", "9"] and tab.count(css(".mark")) == 0
  pause_and_click(tab, "Undo")
  expect tab.texts(css(".mark")) == ["4", "5"]

  click_marks(tab, sample_wall().points, from: 5)
  pause_and_click(tab, "Step Back")
  expect words_in(tab, ".level b, .result b") == ["Apprentice", "0.0 cm"]

  for button in ["Start over", "Erase"] { pause_and_click(tab, button) }
  tab.reload()
  expect words_in(tab, ".level b, .logbook li b") == ["Brush washer"]
}
