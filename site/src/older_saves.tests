// Saves from earlier versions of the page, and tabs that are still running one.
import json
import test_tabs { BrowserTab, css }
import ./page_helpers {
  click_marks, drag_down, flagged_in, is_at_work, mark_patch, open_saved, pause_and_click, place_of,
  retry_missing, saved_in, step_back_missing, step_back_swapped, step_back_with, words_in,
}
import ./rules/geometry { Point }
import ./rules/logbook { Entry }
import ./rules/mural { Motif }
import ./rules/review { Weakness }
import ./rules/sample { marks_missing, sample_wall }
import ./rules/wall { Wall }

with test_tabs

// These two have just the fields that there were before strays counted.
data EntryBeforeStrays {
  number: Int,
  level: Int,
  motif: Motif,
  marks: List<Point>,
  average_miss: Int = 33,
  weaknesses: List<Weakness> = [],
}

data SaveBeforeStrays is json.Json {
  level: Int,
  logbook: List<EntryBeforeStrays>,
  wall: Wall,
  wall_number: Int = 1,
  wall_level: Int = 1,
  stage: Text,
  patch: Int = 5,
  marks: List<Point>,
  moves: List<Text> = [],
  settled_moves: Int = 0,
}

// A tab that's still running that page saves the practice, and drops the fields that it doesn't
// know.
fn save_from_tab_before_strays(tab: BrowserTab) {
  saved = tab.stored(:local, "practice") else panic("nothing is saved")
  tab.store(:local, "practice", json.encode(json.decode<SaveBeforeStrays>(saved)))
}

// Wall 1 has just passed, with mark 8 60 cm off.
fn passed() -> SaveBeforeStrays {
  wall = sample_wall()
  marks = marks_missing(wall, [(8, 600)])
  entry = EntryBeforeStrays { number: 1, level: 1, motif: wall.motif, marks }
  SaveBeforeStrays { level: 2, logbook: [entry], wall, stage: "first_look", marks }
}

test "a wall that passed with a stray stays passed, though the stray shows" {
  tab = open_saved(json.encode(passed()))
  expect words_in(tab, ".level b, .stamp, .result b") == ["Ladder holder", "Passed", "3.3 cm"]
  expect words_in(tab, ".stray-count, .outcome") == [
    "One stray, but this wall passed before strays counted.",
    "You go up to level 2, Ladder holder.",
  ]
  expect words_in(tab, ".logbook li p") == ["Wall 1 3.3 cm, passed, 1 stray"]
  expect flagged_in(tab) == "C"

  pause_and_click(tab, "Next wall")
  tab.reload()
  expect words_in(tab, ".logbook li p") == ["Wall 1 3.3 cm, passed, 1 stray"]
}

test "a wall that wasn't yet revealed goes by the new rule" {
  tab = open_saved(json.encode(SaveBeforeStrays {
    ..passed(),
    level: 1,
    logbook: [],
    stage: "first_try",
  }))

  pause_and_click(tab, "Step Back")
  expect words_in(tab, ".level b, .stamp, .result b") == ["Brush washer", "Not yet", "3.3 cm"]
}

test "the logbook counts the first try's strays, and not a retry's" {
  tab = open_saved(json.encode(SaveBeforeStrays {
    ..passed(),
    stage: each("retry", "later_look"),
    marks: sample_wall().points,
  }))

  expect words_in(tab, ".logbook li p") == ["Wall 1 3.3 cm, passed, 1 stray"]
}

test "a wall that she had left isn't measured against the next one's points" {
  tab = open_saved(json.encode(SaveBeforeStrays {
    ..passed(),
    wall_number: 2,
    wall_level: 2,
    stage: "first_try",
  }))

  expect words_in(tab, ".logbook li p") == ["Wall 1 3.3 cm, passed"]
  pause_and_click(tab, "Step Back")
  expect words_in(tab, ".logbook li p") == ["Wall 2 3.3 cm, 1 stray", "Wall 1 3.3 cm, passed"]
}

test "nor is it if the next one is a retry that has no entry, as after a backup fell behind" {
  tab = open_saved(json.encode(SaveBeforeStrays {
    ..passed(),
    wall_number: 2,
    wall_level: 2,
    stage: "retry",
  }))

  expect words_in(tab, ".logbook li p") == ["Wall 1 3.3 cm, passed"]
}

test "a wall that passed with a stray can be touched up, and its entry stays as it was" {
  tab = open_saved(json.encode(passed()))
  for button in ["Patch C has a stray", "Touch up patch C"] { pause_and_click(tab, button) }
  mark_patch(tab, 2)
  pause_and_click(tab, "Step Back")
  expect words_in(tab, ".stamp, .change") == ["Touched up", "Patch C went from 20.0 cm to 0.0 cm."]

  pause_and_click(tab, "Next wall")
  expect words_in(tab, ".level b, .logbook li p")
    == ["Ladder holder", "Wall 1 3.3 cm, passed, 1 stray"]
}

test "a wall that a stray failed leaves her at level 1, after a tab from before strays saves it" {
  tab = step_back_missing([(18, 300)])
  save_from_tab_before_strays(tab)
  expect words_in(tab, ".outcome")
    == ["You stay at level 1. Pass a new wall at the first try to move on."]
}

type Marks = exact | one_stray | all_wide

test "at any level, the verdict promises only what she has earned, whichever tab saved it" {
  set_time_limit(3m)
  (level, marks, is_saved_early) =
    (each(1..8), each(Marks.exact, :one_stray, :all_wide), each(false, true))
  tab = match marks {
    :exact => step_back_missing([], level: level)
    :one_stray => step_back_missing([(18, 300)], level: level)
    :all_wide => step_back_with(_ => (91, 0), level: level)
  }

  if is_saved_early { save_from_tab_before_strays(tab) }

  (told, has_passed) = (words_in(tab, ".outcome")[0], marks == :exact)
  expect told.contains("go up to level {level + 1}") == (has_passed and level < 7)
  expect told.contains("hire the lift") == (has_passed and level == 7)
  expect told.contains("stay at level {level}") == not has_passed
  expect told.contains("move on") == (not has_passed and level < 7)
  expect told.contains("top level") == (level == 7)
}

// Just the fields that a save had before moves were kept, part way into a retry of wall 3.
data SaveBeforeMoves is json.Json {
  level: Int = 3,
  logbook: List<Entry>,
  wall: Wall,
  wall_number: Int = 3,
  wall_level: Int = 3,
  stage: Text = "retry",
  patch: Int = 2,
  marks: List<Point>,
}

fn save_before_moves() -> Text {
  wall = sample_wall()
  logbook = List.filled_by(3, i => Entry {
    number: i + 1,
    level: i + 1,
    motif: wall.motif,
    marks: wall.points,
    average_miss: 60,
    weaknesses: [],
  })

  json.encode(SaveBeforeMoves { logbook, wall, marks: wall.points[..7] })
}

test "a save from before moves were kept opens as it was, and is gone once she starts over" {
  set_time_limit(3m)
  tab = open_saved(save_before_moves())
  expect words_in(tab, ".level b, .logbook li b") == ["Apprentice", "Wall 3", "Wall 2", "Wall 1"]
  expect tab.is_visible("Wall 3: the whale") and place_of(tab, 7) == "translate(4500 600)"

  pause_and_click(tab, "Undo")
  expect tab.texts(css(".target")) == ["7", "8", "9"] and tab.count(css(".mark")) == 0
  pause_and_click(tab, "Undo")
  expect tab.texts(css(".mark")) == ["4", "5"]

  click_marks(tab, sample_wall().points, from: 5)
  pause_and_click(tab, "Step Back")
  expect words_in(tab, ".level b, .result b") == ["Apprentice", "0.0 cm"]

  for button in ["Start over", "Erase"] { pause_and_click(tab, button) }
  tab.reload()
  expect words_in(tab, ".level b, .logbook li b") == ["Brush washer"]
}

// Leaves the save as the page wrote it before Undo took back a Step Back, without the lift's place.
fn forget_lift(tab: BrowserTab, patch: Int) {
  (saved, field) = (tab.stored(:local, "practice") else "", ",\"stepped_back_from\":{patch}")
  expect saved.contains(field)
  tab.store(:local, "practice", saved.replace(field, ""))
  tab.reload()
}

test "in an older save of a retry, the lift stays at the selected patch" {
  set_time_limit(3m)
  tab = retry_missing([(8, 600)])
  pause_and_click(tab, "Step Back")
  forget_lift(tab, 5)
  pause_and_click(tab, "Undo")
  expect is_at_work(tab, "C", 18)
    and saved_in(tab).marks == marks_missing(sample_wall(), [(8, 600)])
}

test "in an older save of a touch-up, the lift goes to the patch that she touched up" {
  set_time_limit(3m)
  tab = step_back_missing([(8, 600)])
  pause_and_click(tab, "Touch up patch C")
  mark_patch(tab, 2)
  drag_down(tab, 4500, 600, 100)
  for button in ["Step Back", "Patch E"] { pause_and_click(tab, button) }
  forget_lift(tab, 2)

  for y in [700, 600] {
    pause_and_click(tab, "Undo")
    expect is_at_work(tab, "C", 18) and place_of(tab, 7) == "translate(4500 {y})"
  }
}

test "an entry that called two swapped marks getting lost keeps its weakness" {
  tab = step_back_swapped(0)
  saved = tab.stored(:local, "practice") else panic("nothing is saved")
  tab.store(:local, "practice", saved.replace(`"weaknesses":[]`, `"weaknesses":["gaps"]`))
  pause_and_click(tab, "Next wall")
  expect words_in(tab, ".logbook small") == ["Empty stretches"]
}
