// What the heading and the verdict tell her about her level.
import test_tabs
import ./page_helpers { pause_and_click, saved_in, step_back_missing, step_back_with, words_in }
import ./rules/helpers { finish_wall }
import ./rules/practice { Practice }
import ./save_before_strays { save_from_early_tab }

with test_tabs

const mixed_wall = "A mixed wall, with a little of everything, to see how you work."

test "on a retry or a touch-up, the heading gives both limits, and says that it doesn't count" {
  tab = step_back_with(_ => (0, 0))
  pause_and_click(tab, each("Undo", "Retry this wall", "Touch up patch A"))
  expect words_in(tab, ".brief") == [
    "{mixed_wall} This doesn’t count toward your level. Limits: 9.0 cm average, 27.0 cm a mark.",
  ]
}

test "the next wall's heading says what it takes to pass again" {
  tab = step_back_with(_ => (0, 0))
  for button in ["Undo", "Step Back", "Next wall"] { pause_and_click(tab, button) }
  expect words_in(tab, ".brief")
    == ["{mixed_wall} To pass, average within 7.0 cm, with no mark over 21.0 cm off."]
}

test "failing at level 7 leaves her at the top level, with nowhere to move on to" {
  tab = step_back_with(_ => (50, 0), level: 7)
  expect words_in(tab, ".stamp, .outcome")
    == ["Not yet", "You stay at level 7. It’s the top level."]
}

test "a wall that a stray failed leaves her at level 1, after a tab from before strays saves it" {
  tab = step_back_missing([(18, 300)])
  save_from_early_tab(tab)
  expect words_in(tab, ".outcome")
    == ["You stay at level 1. Pass a new wall at the first try to move on."]
}

type Marks = exact | one_stray | all_wide

test "at any level, the verdict promises only what she has earned, whichever tab saved it" {
  set_time_limit(3m)
  (level, marks, is_saved_early) =
    (each(1..8), each(Marks.exact, :one_stray, :all_wide), each(false, true))
  tab = match marks {
    :exact => step_back_missing([], level: level)
    :one_stray => step_back_missing([(18, 300)], level: level)
    :all_wide => step_back_with(_ => (91, 0), level: level)
  }

  if is_saved_early { save_from_early_tab(tab) }

  (told, has_passed) = (words_in(tab, ".outcome")[0], marks == :exact)
  expect told.contains("go up to level {level + 1}") == (has_passed and level < 7)
  expect told.contains("hire the lift") == (has_passed and level == 7)
  expect told.contains("stay at level {level}") == not has_passed
  expect told.contains("move on") == (not has_passed and level < 7)
  expect told.contains("top level") == (level == 7)
}

// Finishes the wall with exact marks, and says whether that took her up a level.
fn could_go_up(practice: Practice) -> Bool {
  var finished = copy practice
  finish_wall(edit finished, 0)
  finished.level > practice.level
}

table Deed  | button: Str {
  step_back | "Step Back"
  undo      | "Undo"
  retry     | "Retry this wall"
  touch_up  | "Touch up patch A"
  next_wall | "Next wall"
}

type Deeds = List<Deed> where it.size <= 5

test "while she marks, the heading says how to pass just if she can, and else warns her" (
  deeds: Deeds,
) {
  set_time_limit(3m)
  tab = step_back_with(_ => (0, 0))
  for deed in deeds {
    if not tab.is_visible(deed.button) or tab.is_disabled(deed.button) { continue }
    pause_and_click(tab, deed.button)
    if saved_in(tab).stage.is_stepped_back { continue }

    (heading, counts) = (words_in(tab, ".brief")[0], could_go_up(saved_in(tab)))
    expect heading.contains("To pass") == counts and heading.contains("doesn’t count") != counts
  }
}
