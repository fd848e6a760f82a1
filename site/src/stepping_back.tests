import test_tabs { css, open_tab }
import ./page_helpers { click_marks, open_sample, pause_and_click, step_back_with, words_in }
import ./rules/sample { marks_off_by, sample_wall }

with test_tabs

test "neither figure compares her marks with the truth until she steps back" {
  tab = open_sample(marks: marks_off_by(sample_wall(), _ => (30, 40)))
  expect tab.count(css(".true-line, .true-point, .marked-line, .miss, .wall .mark")) == 0

  pause_and_click(tab, "Step Back")
  for figure in [".wall", ".patch"] {
    true_line = tab.attribute(css("{figure} .true-line:not(.halo)"), "d") else ""
    marked_line = tab.attribute(css("{figure} .marked-line:not(.halo)"), "d") else ""
    expect true_line.starts_with("M 500,600 ") and marked_line.starts_with("M 530,640 ")
  }

  expect tab.count(css(".true-point")) == 3 and tab.count(css(".wall .mark")) == 18

  pause_and_click(tab, "Retry this wall")
  expect tab.count(css(".true-line, .true-point, .marked-line, .miss, .mark")) == 0
}

test "each patch shows its own misses, and the twin that was used" {
  tab = step_back_with(i => if i == 3 { (600, 0) } else { (3 * i, 4 * i) })
  pause_and_click(tab, "Patch A")
  expect words_in(tab, ".miss") == ["1: 0.0 cm", "2: 0.5 cm", "3: 1.0 cm"]
  expect tab.attribute(css(".clearing"), "cx") == "1500"

  pause_and_click(tab, "Patch B has a stray")
  expect words_in(tab, ".miss") == ["4: 60.0 cm", "5: 2.0 cm", "6: 2.5 cm"]
  expect tab.attribute(css(".twin text", text: "the right one"), "x") == "2500"
  expect tab.attribute(css(".twin text", text: "its twin"), "x") == "3100"
}

test "a close first try raises the level" {
  tab = step_back_with(_ => (48, 64))
  expect words_in(tab, ".result")
    == ["Your marks were 8.0 cm off on average. This wall allows 9.0 cm."]
  expect words_in(tab, ".outcome") == ["You go up to level 2, Ladder holder."]
  expect tab.count(css(".stamp.passed")) == 1

  pause_and_click(tab, "Next wall")
  expect tab.is_visible("Wall 2: the wren") and tab.is_disabled("Undo")
}

test "the same marks aren't close enough at level 2" {
  tab = step_back_with(_ => (48, 64), level: 2)
  expect tab.has_text(css(".outcome"), "You stay at level 2.")
  expect tab.count(css(".stamp.passed")) == 0
}

test "a pass at the top level says that she's ready" {
  tab = step_back_with(_ => (0, 0), level: 7)
  expect tab.has_text(css(".outcome"), "Go and hire the lift.")
}

test "a perfect retry doesn't count, after a reload and in a window that keeps changing size" {
  set_time_limit(3m)
  tab = step_back_with(_ => (200, 0))
  pause_and_click(tab, "Retry this wall")
  tab.reload()
  for first in 0..18 by 3 {
    if first > 0 { tab.resize(300 + 70 * first, 900) }
    click_marks(tab, sample_wall().points[..first + 3], from: first)
  }

  pause_and_click(tab, "Step Back")
  expect words_in(tab, ".result b") == ["0.0 cm"]
  expect tab.has_text(css(".outcome"), "this doesn’t count toward your level")
  expect tab.stored(:local, "practice")?.contains(`"level":2`) == false
  expect words_in(tab, ".level") == ["Level 1 of 7: Brush washer"]
  expect words_in(tab, ".logbook li") == ["Wall 1 20.0 cm Drift"]
  expect tab.has_text(css(".up-next"), "That goes by your first try.")
}

test "a tab that hasn't heard of the reveal can't hand in the wall as a first try" {
  stale = open_sample(marks: sample_wall().points)
  saved = stale.stored(:local, "practice") else ""
  stale.store(
    :local,
    "practice",
    saved.replace(`"level":`, `"stage":"retry","level":`),
    is_heard: false,
  )
  pause_and_click(stale, "Step Back")  // This only brings it up to date.
  pause_and_click(stale, "Step Back")
  expect stale.has_text(css(".outcome"), "this doesn’t count toward your level")
}

test "two tabs share one wall" {
  first = open_sample(marks: sample_wall().points)
  second = open_tab("/")
  pause_and_click(first, "Step Back")
  pause_and_click(second, "Retry this wall")
  expect first.is_disabled("Step Back")
}

test "the answer isn't shown while a reload could bring the wall back as new" {
  tab = open_sample(marks: sample_wall().points)
  tab.set_storage_full(true)
  always(() => tab.count(css(".true-line")) == 0, () => pause_and_click(tab, "Step Back"))
  expect tab.has_text(css(".toast"), "no room to save your result")

  tab.set_storage_full(false)
  pause_and_click(tab, "Step Back")
  expect words_in(tab, ".outcome") == ["You go up to level 2, Ladder holder."]
}

test "a tab that missed a change of wall holds the answer back too" {
  stale = open_sample(marks: sample_wall().points)
  saved = stale.stored(:local, "practice") else ""
  stale.store(:local, "practice", saved.replace("whale", "wren"), is_heard: false)
  stale.set_storage_full(true)
  always(
    () => stale.count(css(".true-line")) == 0,
    () => {
      pause_and_click(stale, "Step Back")  // This only brings it up to date.
      pause_and_click(stale, "Step Back")
    },
  )
  expect stale.has_text(css(".toast"), "no room to save your result")
}

test "a revealed wall doesn't come back as new if the save is lost while the page is open" {
  tab = open_tab("/")
  sketch = tab.attribute(css(".sketch"), "d")
  tab.focus(css("#patch"))
  for _ in 0..6 {
    for key in ["left", "enter", "left", "enter", "left", "enter", "n"] { tab.press(key) }
  }

  pause_and_click(tab, "Step Back")
  is_heard = each(true, false)
  tab.store(:local, "practice", none, is_heard: is_heard)
  if not is_heard { pause_and_click(tab, "Retry this wall") }
  expect tab.is_visible("Wall 1: the whale") and tab.attribute(css(".sketch"), "d") != sketch
}

test "a first visit keeps its wall through her first steps, whether or not they can be saved" {
  tab = open_tab("/")
  tab.set_storage_full(each(false, true))
  sketch = tab.attribute(css(".sketch"), "d")
  tab.focus(css("#patch"))
  for key in ["s", "left", "enter", "left", "enter"] {
    tab.press(key)
    expect tab.attribute(css(".sketch"), "d") == sketch
  }

  expect tab.texts(css(".mark")) == ["1", "2"]
}
