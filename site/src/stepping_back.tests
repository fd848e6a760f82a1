import test_tabs { css }
import ./page_helpers { click_marks, open_sample, pause_and_click, step_back_with, words_in }
import ./rules/sample { marks_off_by, sample_wall }

with test_tabs

test "neither figure compares her marks with the truth until she steps back" {
  tab = open_sample(marks: marks_off_by(sample_wall(), _ => (30, 40)))
  expect tab.count(css(".true-line, .true-point, .marked-line, .miss, .wall .mark")) == 0

  pause_and_click(tab, "Step Back")
  for figure in [".wall", ".patch"] {
    true_line = tab.attribute(css("{figure} .true-line:not(.halo)"), "d") else ""
    marked_line = tab.attribute(css("{figure} .marked-line:not(.halo)"), "d") else ""
    expect true_line.starts_with("M 500,600 ") and marked_line.starts_with("M 530,640 ")
  }

  expect tab.count(css(".true-point")) == 3 and tab.count(css(".wall .mark")) == 18

  pause_and_click(tab, "Retry this wall")
  expect tab.count(css(".true-line, .true-point, .marked-line, .miss, .mark")) == 0
}

test "each patch shows its own misses, and the twin that was used" {
  tab = step_back_with(i => if i == 3 { (600, 0) } else { (3 * i, 4 * i) })
  pause_and_click(tab, "Patch A")
  expect words_in(tab, ".miss") == ["1: 0.0 cm", "2: 0.5 cm", "3: 1.0 cm"]
  expect tab.attribute(css(".clearing"), "cx") == "1500"

  pause_and_click(tab, "Patch B has a stray")
  expect words_in(tab, ".miss") == ["4: 60.0 cm", "5: 2.0 cm", "6: 2.5 cm"]
  expect tab.attribute(css(".twin text", text: "the right one"), "x") == "2500"
  expect tab.attribute(css(".twin text", text: "its twin"), "x") == "3100"
}

test "a perfect retry doesn't count, after a reload and in a window that keeps changing size" {
  set_time_limit(3m)
  tab = step_back_with(_ => (200, 0))
  pause_and_click(tab, "Retry this wall")
  tab.reload()
  for first in 0..18 by 3 {
    if first > 0 { tab.resize(300 + 70 * first, 900) }
    click_marks(tab, sample_wall().points[..first + 3], from: first)
  }

  pause_and_click(tab, "Step Back")
  expect words_in(tab, ".result b") == ["0.0 cm"]
  expect tab.has_text(css(".outcome"), "this doesn’t count toward your level")
  expect tab.stored(:local, "practice")?.contains(`"level":2`) == false
  expect words_in(tab, ".level") == ["Level 1 of 7: Brush washer"]
  expect words_in(tab, ".logbook li") == ["Wall 1 20.0 cm Drift"]
  expect tab.has_text(css(".up-next"), "That goes by your first try.")
}
