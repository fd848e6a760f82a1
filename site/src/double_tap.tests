// A tap can put something else under her finger, by changing the page, scrolling it or opening a
// dialog.
import test_tabs { BrowserTab, css, open_blank_tab, wait }
import ./page_helpers { on_screen, open_after, open_sample, saved_in, step_back_with, words_in }
import ./rules/sample { sample_wall }

with test_tabs

// A place in the window, in pixels.
data Spot { x: F64, y: F64 }

// `across` is the share of the way from the target's left edge to its right.
fn spot_on(tab: BrowserTab, target: Str, across: F64 = 0.5) -> Spot {
  box = tab.bounding_box(target)
  Spot { x: box.x + box.width * across, y: box.y + box.height / 2.0 }
}

fn is_under(tab: BrowserTab, target: Str, spot: Spot) -> Bool {
  box = tab.bounding_box(target)
  box.x <= spot.x <= box.x + box.width and box.y <= spot.y <= box.y + box.height
}

// Scrolls until the target is this far from the window's top, or as near as the page allows.
fn scroll_until(tab: BrowserTab, target: Str, top: F64) {
  tab.scroll_by(css("h1"), 0.0, tab.bounding_box(target).y - tab.bounding_box(css("html")).y - top)
  wait(1s)
}

fn tap_at(tab: BrowserTab, spot: Spot) {
  front = css(if tab.count(css("dialog")) > 0 { "dialog" } else { "html" })
  box = tab.bounding_box(front)
  tab.finger_down(front, spot.x - box.x, spot.y - box.y)
  wait(60ms)
  tab.finger_up()
}

fn double_tap_at(tab: BrowserTab, spot: Spot, pause: Duration) {
  tap_at(tab, spot)
  wait(pause)
  tap_at(tab, spot)
}

test "a double tap on Step Back shows the answer, and a later tap on Retry clears her marks" {
  set_time_limit(3m)
  tab = on_screen(open_sample(marks: sample_wall().points), 820, 1180)
  (across, below) = each((0.1, "Retry this wall"), (0.5, "Touch up patch A"))
  spot = spot_on(tab, "Step Back", across: across)
  double_tap_at(tab, spot, each(150ms, 300ms, 480ms))
  expect saved_in(tab).stage == :first_look and saved_in(tab).marks == sample_wall().points
  expect is_under(tab, below, spot)

  wait(1s)
  tap_at(tab, spot_on(tab, "Retry this wall"))
  expect saved_in(tab).marks == []
}

test "a double tap on the answer's Undo takes off no mark, and one on the marking Undo takes two" {
  set_time_limit(3m)
  tab = on_screen(open_sample(marks: sample_wall().points), 390, 800)
  (spot, top) = (spot_on(tab, "Undo"), tab.bounding_box("Undo").y)
  tab.click("Step Back")
  scroll_until(tab, "Undo", top)
  pause = each(150ms, 300ms, 480ms)
  double_tap_at(tab, spot, pause)
  expect tab.count(css(".stamp")) == 0 and tab.has_text(css(".progress"), "18 of 18")

  wait(1s)
  double_tap_at(tab, spot, pause)
  expect tab.has_text(css(".progress"), "16 of 18")
}

test "a double tap on the way to her tip doesn't press Next wall" {
  set_time_limit(3m)
  tab = on_screen(step_back_with(_ => (0, 0)), 1180, 820)
  scroll_until(tab, "Your tip and next wall", 450.0)
  spot = spot_on(tab, "Your tip and next wall", across: 0.75)
  double_tap_at(tab, spot, each(150ms, 300ms, 480ms))
  expect words_in(tab, "#wall-title") == ["Wall 1: the whale"]
  expect tab.is_focused(css("#report")) and is_under(tab, "Next wall", spot)
}

test "a second tap where Start over was doesn't erase, but one that she has waited for does" {
  set_time_limit(3m)
  tab = on_screen(open_after(List.filled(6, 0)), 390, 800)
  before = saved_in(tab)
  scroll_until(tab, "Start over", 433.0)
  spot = spot_on(tab, "Start over", across: 0.25)
  double_tap_at(tab, spot, each(480ms, 620ms, 850ms))
  expect saved_in(tab) == before and before.level == 7 and is_under(tab, "Erase", spot)

  wait(2s)
  tap_at(tab, spot)
  expect words_in(tab, ".level b") == ["Brush washer"] and saved_in(tab).logbook == []
}

test "a quick press counts if it's by a key, or far from the last, or just after a miss" {
  set_time_limit(3m)
  tab = on_screen(open_sample(marks: sample_wall().points), 1180, 820)
  edge = spot_on(tab, "Step Back", across: 0.98)
  tap_at(tab, Spot { ..edge, x: edge.x + 15.0 })
  tap_at(tab, edge)
  expect saved_in(tab).stage == :first_look

  tab.press_in("Undo", "enter")
  expect saved_in(tab).stage == :retry

  for button in ["Start over", "Erase"] { tab.tap(button) }
  expect saved_in(tab).logbook == []
}

test "a tap that makes a mark, and so removes a notice, doesn't also press what moves up" {
  set_time_limit(3m)
  tab = on_screen(open_blank_tab(), 390, 900)
  tab.store(:local, "practice", "\{")
  patch = tab.bounding_box(css(".patch"))
  spot = Spot { x: patch.x + 10.0, y: patch.y + patch.height - 35.0 }
  double_tap_at(tab, spot, each(150ms, 480ms))
  expect is_under(tab, "Undo", spot) and saved_in(tab).marks.size == 1
}
