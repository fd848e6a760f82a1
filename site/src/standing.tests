// What the heading and the verdict tell her about her level.
import test_tabs
import ./learner { step_back_missing, step_back_with, words_in }
import ./save_before_strays { save_from_early_tab }

with test_tabs

const mixed_wall = "A mixed wall, with a little of everything, to see how you work."

test "on a retry or a touch-up, the heading gives both limits, and says that it doesn't count" {
  tab = step_back_with(_ => (0, 0))
  tab.click(each("Undo", "Retry this wall", "Touch up patch A"))
  expect words_in(tab, ".brief") == [
    "{mixed_wall} This doesn’t count toward your level. Limits: 9.0 cm average, 27.0 cm a mark.",
  ]
}

test "the next wall's heading says what it takes to pass again" {
  tab = step_back_with(_ => (0, 0))
  for button in ["Undo", "Step Back", "Next wall"] { tab.click(button) }
  expect words_in(tab, ".brief")
    == ["{mixed_wall} To pass, average within 7.0 cm, with no mark over 21.0 cm off."]
}

test "failing at level 7 leaves her at the top level, with nowhere to move on to" {
  tab = step_back_with(_ => (50, 0), level: 7)
  expect words_in(tab, ".stamp, .outcome") == ["Not yet", "You stay at level 7, the top level."]
}

test "a wall that a stray failed leaves her at level 1, after a tab from before strays saves it" {
  tab = step_back_missing([(18, 300)])
  save_from_early_tab(tab)
  expect words_in(tab, ".outcome")
    == ["You stay at level 1. Pass a new wall at the first try to move on."]
}
