// Saving after each step, in one tab or two, and when storage is full or is cleared.
import test_tabs { css, open_tab }
import ./page_helpers { open_sample, pause_and_click, words_in }
import ./rules/sample { sample_wall }

with test_tabs

test "two tabs share one wall" {
  first = open_sample(marks: sample_wall().points)
  second = open_tab("/")
  pause_and_click(first, "Step Back")
  pause_and_click(second, "Retry this wall")
  expect first.is_disabled("Step Back")
}

test "a first visit keeps its wall through her first steps, whether or not they can be saved" {
  tab = open_tab("/")
  tab.set_storage_full(each(false, true))
  sketch = tab.attribute(css(".sketch"), "d")
  tab.focus(css("#patch"))
  for key in ["s", "left", "enter", "left", "enter"] {
    tab.press(key)
    expect tab.attribute(css(".sketch"), "d") == sketch
  }

  expect tab.texts(css(".mark")) == ["1", "2"]
}

test "the answer isn't shown while a reload could bring the wall back as new" {
  tab = open_sample(marks: sample_wall().points)
  tab.set_storage_full(true)
  always(() => tab.count(css(".true-line")) == 0, () => pause_and_click(tab, "Step Back"))
  expect tab.has_text(css(".toast"), "no room to save your result")

  tab.set_storage_full(false)
  pause_and_click(tab, "Step Back")
  expect words_in(tab, ".outcome") == ["You go up to level 2, Ladder holder."]
}

test "a revealed wall doesn't come back as new if the save is lost while the page is open" {
  tab = open_tab("/")
  sketch = tab.attribute(css(".sketch"), "d")
  tab.focus(css("#patch"))
  for _ in 0..6 {
    for key in ["left", "enter", "left", "enter", "left", "enter", "n"] { tab.press(key) }
  }

  pause_and_click(tab, "Step Back")
  is_heard = each(true, false)
  tab.store(:local, "practice", none, is_heard: is_heard)
  if not is_heard { pause_and_click(tab, "Retry this wall") }
  expect tab.is_visible("Wall 1: the whale") and tab.attribute(css(".sketch"), "d") != sketch
}
