// Undo takes back a Step Back.
import test_tabs { css, open_tab }
import ./page_helpers {
  drag_down, drag_to, flagged_in, is_at_work, mark_patch, open_sample, pause_and_click, place_of,
  retry_missing, saved_in, selected_in, step_back_missing, verdict_in, words_in,
}
import ./rules/geometry { Point }
import ./rules/sample { marks_missing, sample_wall }

with test_tabs

const one_stray = "One stray would have failed the wall, despite a good average."

test "she takes back a retry's Step Back, gets the same verdict, and then mends her stray" {
  set_time_limit(3m)
  tab = retry_missing([(8, 600)])
  (screen, shapes) = (tab.texts(css("main")), tab.count(css(".patch *")))
  pause_and_click(tab, "Step Back")
  expect verdict_in(tab) == ["Retry", "3.3 cm", one_stray]
  expect selected_in(tab) == "C" and flagged_in(tab) == "C"

  pause_and_click(tab, "Patch B")
  pause_and_click(tab, "Undo")
  expect is_at_work(tab, "F", 18) and tab.texts(css(".mark")) == ["16", "17", "18"]
  expect tab.texts(css("main")) == screen and tab.count(css(".patch *")) == shapes
  expect tab.is_focused(css("#patch"))
  pause_and_click(tab, "Step Back")
  expect verdict_in(tab) == ["Retry", "3.3 cm", one_stray]

  tab.press("ctrl+z")
  expect is_at_work(tab, "F", 18) and tab.is_focused(css("#patch"))
  pause_and_click(tab, "Patch C")
  drag_to(tab, Point { x: 5600, y: 1000 }, Point { x: 5090, y: 1000 })
  pause_and_click(tab, "Step Back")
  expect verdict_in(tab) == ["Retry", "0.5 cm", "No strays."]
}

test "further Undos go back to the start of the try" {
  set_time_limit(3m)
  tab = retry_missing([])
  pause_and_click(tab, "Patch A")
  drag_down(tab, 1000, 1000, 300)
  pause_and_click(tab, "Step Back")

  pause_and_click(tab, "Undo")
  expect is_at_work(tab, "A", 18) and place_of(tab, 2) == "translate(1000 1300)"
  pause_and_click(tab, "Undo")
  expect is_at_work(tab, "A", 18) and place_of(tab, 2) == "translate(1000 1000)"
  pause_and_click(tab, "Undo")
  expect is_at_work(tab, "F", 17) and tab.texts(css(".mark")) == ["16", "17"]
  for _ in 0..17 { pause_and_click(tab, "Undo") }
  expect is_at_work(tab, "A", 0) and tab.is_disabled("Undo")

  emptied = saved_in(tab)
  tab.press("ctrl+z")
  expect saved_in(tab) == emptied
}

test "a touch-up that's taken back is still the same touch-up" {
  set_time_limit(3m)
  tab = step_back_missing([(7, 200), (8, 200), (9, 200)])
  pause_and_click(tab, "Touch up patch C")
  mark_patch(tab, 2, lean: 60)
  pause_and_click(tab, "Step Back")
  expect verdict_in(tab)
    == ["Touched up", "1.0 cm", "Patch C went from 20.0 cm to 6.0 cm.", "No strays."]

  for button in ["Patch E", "Undo"] { pause_and_click(tab, button) }
  for key in ["n", "p"] {
    tab.press(key)
    expect is_at_work(tab, "C", 18)
  }

  drag_to(tab, Point { x: 4560, y: 600 }, Point { x: 4500, y: 600 })
  pause_and_click(tab, "Step Back")
  expect verdict_in(tab)
    == ["Touched up", "0.7 cm", "Patch C went from 20.0 cm to 4.0 cm.", "No strays."]

  for x in [4500, 4560] {
    pause_and_click(tab, "Undo")
    expect is_at_work(tab, "C", 18) and place_of(tab, 7) == "translate({x} 600)"
  }

  for marks in [17, 16, 15, 15] {
    tab.press("ctrl+z")
    expect is_at_work(tab, "C", marks)
  }

  expect saved_in(tab).marks + saved_in(tab).later_marks
    == sample_wall().points[..6] + sample_wall().points[9..]
}

test "a first try goes on as a retry, so mending it after a look doesn't raise her level" {
  set_time_limit(3m)
  tab = open_sample(marks: marks_missing(sample_wall(), [(8, 600)]))
  for button in ["Patch D", "Step Back", "Undo"] { pause_and_click(tab, button) }
  expect is_at_work(tab, "D", 18)

  tab.reload()
  pause_and_click(tab, "Patch C")
  drag_to(tab, Point { x: 5600, y: 1000 }, Point { x: 5000, y: 1000 })
  pause_and_click(tab, "Step Back")
  expect verdict_in(tab) == ["Retry", "0.0 cm", "No strays."]
  expect tab.has_text(css(".outcome"), "this doesn’t count toward your level")
  expect words_in(tab, ".level b, .logbook li p") == ["Brush washer", "Wall 1 3.3 cm, 1 stray"]
}

test "a pass that's taken back still stands, and counts only once" {
  tab = step_back_missing([(1, 180)])
  for _ in 0..2 {
    tab.press("ctrl+z")
    expect is_at_work(tab, "A", 18) and words_in(tab, ".level b") == ["Ladder holder"]
    tab.press("s")
    expect verdict_in(tab) == ["Retry", "1.0 cm", "No strays."]
    expect words_in(tab, ".level b, .logbook li p") == ["Ladder holder", "Wall 1 1.0 cm, passed"]
  }
}

test "either of two tabs can take back the other's Step Back" {
  first = open_sample(marks: sample_wall().points)
  second = open_tab("/")
  for (stepper, undoer, patch) in [(first, second, "D"), (second, first, "B")] {
    for button in ["Patch {patch}", "Step Back"] { pause_and_click(stepper, button) }
    pause_and_click(undoer, "Undo")
    expect is_at_work(first, patch, 18) and is_at_work(second, patch, 18)
  }
}
