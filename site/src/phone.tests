import json
import test_tabs { BrowserTab, css, wait }
import ./page_helpers {
  on_screen, open_sample, pause_and_click, retry_missing, saved_in, step_back_missing,
  step_back_with,
}
import ./rules/helpers { mark_wall }
import ./rules/sample { marks_off_by }

with test_tabs

fn on_phone(first: BrowserTab) -> BrowserTab {
  on_screen(first, 390, 800, is_touch: each(false, true))
}

fn expect_work_in_view(tab: BrowserTab) {
  wait(2s)
  for target in [css("h1"), css(".wall"), css(".patch"), "Undo", "Next patch", "Step Back"] {
    box = tab.bounding_box(target)
    expect 0.0 <= box.x and box.x + box.width <= 390.0
    expect 0.0 <= box.y and box.y + box.height <= 800.0
  }
}

test "both figures and the buttons fit on wall 1" {
  set_time_limit(3m)
  tab = on_phone(open_sample())
  expect_work_in_view(tab)
}

test "they fit on a twins drill, and under the longest heading" {
  set_time_limit(3m)
  is_twins = each(true, false)
  tab = on_phone(
    if is_twins { step_back_missing([(1, 600)]) } else { step_back_with(_ => (90, -90)) }
  )
  pause_and_click(tab, "Next wall")
  expect tab.has_text(css(".brief"), if is_twins { "twins" } else { "high and to the right" })
  expect_work_in_view(tab)
}

test "they fit under the longest heading when it warns that the try doesn't count" {
  set_time_limit(3m)
  first = step_back_with(_ => (90, -90))
  pause_and_click(first, "Next wall")
  var practice = saved_in(first)
  mark_wall(edit practice, marks_off_by(practice.wall, _ => (80, 0)))
  first.store(:local, "practice", json.encode(practice))
  pause_and_click(first, "Step Back")
  tab = on_phone(first)
  pause_and_click(tab, "Undo")
  expect tab.has_text(css(".brief"), "high and to the right, with points")
  expect tab.has_text(css(".brief"), "doesn’t count")
  expect_work_in_view(tab)
}

test "the notice of a failed save comes into view, and moves neither figure nor the buttons" {
  set_time_limit(3m)
  tab = on_phone(open_sample())
  patch = tab.bounding_box(css(".patch"))
  tab.set_storage_full(true)
  tab.focus(css("#patch"))
  tab.scroll_by(css(".controls"), 0.0, 300.0)
  wait(2s)
  for key in ["left", "enter"] { tab.press(key) }
  wait(2s)
  expect tab.bounding_box(css("[role=alert]")).y >= 0.0

  tab.scroll_by(css(".controls"), 0.0, -300.0)
  expect_work_in_view(tab)
  expect tab.bounding_box(css(".patch")) == patch

  pause_and_click(tab, "Dismiss")
  expect tab.count(css("[role=alert]")) == 0
}

test "the answer doesn't scroll sideways, and a touch-up or a retry goes back to the figures" {
  set_time_limit(3m)
  tab = on_phone(step_back_missing(List.filled_by(6, patch => (3 * patch + 1, 500))))
  wait(3s)
  expect tab.count(css(".flag")) == 6 and not tab.overflows_horizontally(css("html"))

  pause_and_click(tab, "Your tip and next wall")
  wait(2s)
  match each<Text?>("Touch up patch A", "Retry this wall", none) {
    some(button) => pause_and_click(tab, button)
    none => tab.press("t")
  }

  expect_work_in_view(tab)
}

test "a double click on Step Back leaves the answer showing, and Undo goes back to the figures" {
  set_time_limit(3m)
  tab = on_phone(retry_missing([(8, 600)]))
  tab.double_click("Step Back")
  wait(3s)
  expect tab.is_visible("Retry") and not tab.overflows_horizontally(css("html"))

  pause_and_click(tab, "Your tip and next wall")
  wait(2s)
  if each(true, false) { pause_and_click(tab, "Undo") } else { tab.press("ctrl+z") }
  expect_work_in_view(tab)
}

test "all the manual's tabs fit beside Close" {
  set_time_limit(3m)
  tab = on_phone(open_sample())
  pause_and_click(tab, "Manual")
  for part in ["dialog", "dialog [role=tablist]"] {
    expect not tab.overflows_horizontally(css(part))
  }
}
