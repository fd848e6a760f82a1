// What the heading and the verdict tell her about her level.
import test_tabs { css }
import ./page_helpers { pause_and_click, saved_in, step_back_with, words_in }
import ./rules/helpers { finish_wall }
import ./rules/practice { Practice }

with test_tabs

const mixed_wall = "A mixed wall, with a little of everything, to see how you work."

test "on a retry or a touch-up, the heading gives both limits, and says that it doesn't count" {
  tab = step_back_with(_ => (0, 0))
  pause_and_click(tab, each("Undo", "Retry this wall", "Touch up patch A"))
  expect words_in(tab, ".brief") == [
    "{mixed_wall} This doesn’t count toward your level. Limits: 9.0 cm average, 27.0 cm a mark.",
  ]
}

test "the next wall's heading says what it takes to pass again" {
  tab = step_back_with(_ => (0, 0))
  for button in ["Undo", "Step Back", "Next wall"] { pause_and_click(tab, button) }
  expect words_in(tab, ".brief")
    == ["{mixed_wall} To pass, average within 7.0 cm, with no mark over 21.0 cm off."]
}

test "a close first try raises the level" {
  tab = step_back_with(_ => (48, 64))
  expect words_in(tab, ".result")
    == ["Your marks were 8.0 cm off on average. This wall allows 9.0 cm."]
  expect words_in(tab, ".outcome") == ["You go up to level 2, Ladder holder."]
  expect tab.count(css(".stamp.passed")) == 1

  pause_and_click(tab, "Next wall")
  expect tab.is_visible("Wall 2: the wren") and tab.is_disabled("Undo")
}

test "the same marks aren't close enough at level 2" {
  tab = step_back_with(_ => (48, 64), level: 2)
  expect tab.has_text(css(".outcome"), "You stay at level 2.")
  expect tab.count(css(".stamp.passed")) == 0
}

test "a pass at the top level says that she's ready" {
  tab = step_back_with(_ => (0, 0), level: 7)
  expect tab.has_text(css(".outcome"), "Go and hire the lift.")
}

test "failing at level 7 leaves her at the top level, with nowhere to move on to" {
  tab = step_back_with(_ => (50, 0), level: 7)
  expect words_in(tab, ".stamp, .outcome")
    == ["Not yet", "You stay at level 7. It’s the top level."]
}

// Finishes the wall with exact marks, and says whether that took her up a level.
fn could_go_up(practice: Practice) -> Bool {
  var finished = copy practice
  finish_wall(edit finished, 0)
  finished.level > practice.level
}

table Deed  | button: Str {
  step_back | "Step Back"
  undo      | "Undo"
  retry     | "Retry this wall"
  touch_up  | "Touch up patch A"
  next_wall | "Next wall"
}

type Deeds = List<Deed> where it.size <= 5

test "while she marks, the heading says how to pass just if she can, and else warns her" (
  deeds: Deeds,
) {
  set_time_limit(3m)
  tab = step_back_with(_ => (0, 0))
  for deed in deeds {
    if not tab.is_visible(deed.button) or tab.is_disabled(deed.button) { continue }
    pause_and_click(tab, deed.button)
    if saved_in(tab).stage.is_stepped_back { continue }

    (heading, counts) = (words_in(tab, ".brief")[0], could_go_up(saved_in(tab)))
    expect heading.contains("To pass") == counts and heading.contains("doesn’t count") != counts
  }
}
