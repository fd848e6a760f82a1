import test_tabs { BrowserTab, css }
import ./page_helpers {
  click_at, click_marks, drag_down, open_sample, pause_and_click, place_of, saved_in,
}
import ./rules/sample { sample_wall }

with test_tabs

fn open_with_marks(count: Int) -> BrowserTab {
  tab = open_sample()
  click_marks(tab, sample_wall().points[..count])
  tab
}

fn press_keys(tab: BrowserTab, keys: Str) {
  for key in keys.split(' ') { tab.press_in(css("#patch"), key) }
}

test "Undo goes back to the patch that had the last mark" {
  tab = open_sample()
  for x in [500, 1000, 1500] { click_at(tab, x, 600) }
  pause_and_click(tab, "Next patch")
  pause_and_click(tab, "Undo")
  expect tab.texts(css(".mark")) == ["1", "2"]
}

test "Undo takes back a move in another patch after a reload, and then the last mark" {
  tab = open_with_marks(4)
  pause_and_click(tab, "Patch A")
  drag_down(tab, 1000, 1000, 300)
  expect place_of(tab, 2) == "translate(1000 1300)"
  pause_and_click(tab, "Patch B")
  tab.reload()

  pause_and_click(tab, "Undo")
  expect place_of(tab, 2) == "translate(1000 1000)" and tab.has_text(css(".progress"), "4 of 18")
  pause_and_click(tab, "Undo")
  expect tab.texts(css(".target")) == ["4", "5", "6"] and tab.has_text(css(".progress"), "3 of 18")
}

test "moves of one mark in a row, by key and by drag, are undone together" {
  tab = open_with_marks(3)
  press_keys(tab, "m right right right")
  drag_down(tab, 650, 600, 100)
  drag_down(tab, 1000, 1000, 200)

  pause_and_click(tab, "Undo")
  expect place_of(tab, 1) == "translate(650 700)" and place_of(tab, 2) == "translate(1000 1000)"
  pause_and_click(tab, "Undo")
  expect place_of(tab, 1) == "translate(500 600)" and tab.texts(css(".mark")) == ["1", "2", "3"]
  pause_and_click(tab, "Undo")
  expect tab.texts(css(".mark")) == ["1", "2"]
}

test "a click on a mark, and a move that ends where it began, leave nothing to undo" {
  tab = open_with_marks(3)
  click_at(tab, 520, 610)
  press_keys(tab, "m m right left")
  pause_and_click(tab, "Undo")
  expect saved_in(tab).marks == sample_wall().points[..2]
}

test "only a placing, another mark's move or an Undo parts two moves of a mark" {
  (between, x) = each(
    ("m m right left enter", 500),
    ("n p", 500),
    ("m m right enter", 550),
    ("m m right enter ctrl+z", 550),
    ("n left enter p", 550),
    ("n left enter ctrl+z p", 550),
  )
  tab = open_sample(marks: sample_wall().points[..3])
  press_keys(tab, "m right enter {between} m right enter")
  expect place_of(tab, 1) == "translate(600 600)"
  pause_and_click(tab, "Undo")
  expect place_of(tab, 1) == "translate({x} 600)"
}

test "Undo moves no mark while the answer shows, and the next try has nothing to undo" {
  tab = open_sample(marks: sample_wall().points)
  drag_down(tab, 500, 600, 100)
  pause_and_click(tab, "Step Back")
  revealed = saved_in(tab)
  tab.press("ctrl+z")
  expect saved_in(tab).marks == revealed.marks and place_of(tab, 1) == "translate(500 700)"

  pause_and_click(tab, "Step Back")
  pause_and_click(tab, each("Retry this wall", "Touch up patch A", "Next wall"))
  expect tab.count(css(".mark")) == 0 and tab.is_disabled("Undo")
  started = saved_in(tab)
  tab.press("ctrl+z")
  expect saved_in(tab) == started
}
