// Opens what the page saved before strays counted.
import json
import test_tabs { BrowserTab }
import ./page_helpers { flagged_in, mark_patch, open_saved, pause_and_click, words_in }
import ./rules/geometry { Point }
import ./rules/mural { Motif }
import ./rules/review { Weakness }
import ./rules/sample { marks_missing, sample_wall }
import ./rules/wall { Wall }

with test_tabs

// These have just the fields that there were then.
data EarlyEntry {
  number: Int,
  level: Int,
  motif: Motif,
  marks: List<Point>,
  average_miss: Int = 33,
  weaknesses: List<Weakness> = [],
}

data EarlySave is json.Json {
  level: Int,
  logbook: List<EarlyEntry>,
  wall: Wall,
  wall_number: Int = 1,
  wall_level: Int = 1,
  stage: Text,
  patch: Int = 5,
  marks: List<Point>,
  moves: List<Text> = [],
  settled_moves: Int = 0,
}

// A tab that's still running that page saves the practice, and drops the fields that it doesn't
// know.
pub fn save_from_early_tab(tab: BrowserTab) {
  saved = tab.stored(:local, "practice") else panic("nothing is saved")
  tab.store(:local, "practice", json.encode(json.decode<EarlySave>(saved)))
}

// Wall 1 has just passed, with mark 8 60 cm off.
fn passed() -> EarlySave {
  wall = sample_wall()
  marks = marks_missing(wall, [(8, 600)])
  entry = EarlyEntry { number: 1, level: 1, motif: wall.motif, marks }
  EarlySave { level: 2, logbook: [entry], wall, stage: "first_look", marks }
}

test "a wall that passed with a stray stays passed, though the stray shows" {
  tab = open_saved(json.encode(passed()))
  expect words_in(tab, ".level b, .stamp, .result b") == ["Ladder holder", "Passed", "3.3 cm"]
  expect words_in(tab, ".stray-count, .outcome") == [
    "One stray, but this wall passed before strays counted.",
    "You go up to level 2, Ladder holder.",
  ]
  expect words_in(tab, ".logbook li p") == ["Wall 1 3.3 cm, passed, 1 stray"]
  expect flagged_in(tab) == "C"

  pause_and_click(tab, "Next wall")
  tab.reload()
  expect words_in(tab, ".logbook li p") == ["Wall 1 3.3 cm, passed, 1 stray"]
}

test "a wall that wasn't yet revealed goes by the new rule" {
  tab = open_saved(json.encode(EarlySave { ..passed(), level: 1, logbook: [], stage: "first_try" }))
  pause_and_click(tab, "Step Back")
  expect words_in(tab, ".level b, .stamp, .result b") == ["Brush washer", "Not yet", "3.3 cm"]
}

test "the logbook counts the first try's strays, and not a retry's" {
  tab = open_saved(json.encode(EarlySave {
    ..passed(),
    stage: each("retry", "later_look"),
    marks: sample_wall().points,
  }))

  expect words_in(tab, ".logbook li p") == ["Wall 1 3.3 cm, passed, 1 stray"]
}

test "a wall that she had left isn't measured against the next one's points" {
  tab = open_saved(json.encode(EarlySave {
    ..passed(),
    wall_number: 2,
    wall_level: 2,
    stage: "first_try",
  }))

  expect words_in(tab, ".logbook li p") == ["Wall 1 3.3 cm, passed"]
  pause_and_click(tab, "Step Back")
  expect words_in(tab, ".logbook li p") == ["Wall 2 3.3 cm, 1 stray", "Wall 1 3.3 cm, passed"]
}

test "nor is it if the next one is a retry that has no entry, as after a backup fell behind" {
  tab = open_saved(json.encode(EarlySave {
    ..passed(),
    wall_number: 2,
    wall_level: 2,
    stage: "retry",
  }))

  expect words_in(tab, ".logbook li p") == ["Wall 1 3.3 cm, passed"]
}

test "a wall that passed with a stray can be touched up, and its entry stays as it was" {
  tab = open_saved(json.encode(passed()))
  for button in ["Patch C has a stray", "Touch up patch C"] { pause_and_click(tab, button) }
  mark_patch(tab, 2)
  pause_and_click(tab, "Step Back")
  expect words_in(tab, ".stamp, .change") == ["Touched up", "Patch C went from 20.0 cm to 0.0 cm."]

  pause_and_click(tab, "Next wall")
  expect words_in(tab, ".level b, .logbook li p")
    == ["Ladder holder", "Wall 1 3.3 cm, passed, 1 stray"]
}
