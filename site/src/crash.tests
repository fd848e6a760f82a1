// A browser that's killed loses its latest writes to `:local`, and keeps its files. These tests act
// that out, and test/crash.py kills a real one.
import test_tabs { BrowserTab, css, open_blank_tab, open_tab, wait }
import ./page_helpers {
  click_at, click_marks, drag_down, open_sample, pause_and_click, place_of, retry_missing, saved_in,
  selected_in, words_in,
}
import ./rules/sample { marks_off_by, sample_wall }

with test_tabs

fn texts_in(tab: BrowserTab) -> Map<Text, Text> {
  Map.of(tab.stored_keys(:local), key => (key, tab.stored(:local, key) else panic("it's listed")))
}

// Kills the browser a second from now, when only `on_disk` has been written. Returns a blank tab.
fn crash(tab: BrowserTab, on_disk: Map<Text, Text>) -> BrowserTab {
  wait(1s)
  tab.close()
  next = open_blank_tab()
  for key in next.stored_keys(:local) { next.store(:local, key, none) }
  for key, text in on_disk { next.store(:local, key, text) }
  next
}

test "a wall that was revealed just before a crash stays revealed, and can't raise her level" {
  set_time_limit(3m)
  first = open_sample(marks: marks_off_by(sample_wall(), _ => (150, 0)))
  on_disk = texts_in(first)
  pause_and_click(first, "Step Back")

  tab = crash(first, on_disk)
  tab.visit("/")
  expect words_in(tab, ".result b, .logbook li b") == ["15.0 cm", "Wall 1"]
  expect tab.is_visible("Not yet")

  pause_and_click(tab, "Retry this wall")
  click_marks(tab, sample_wall().points)
  pause_and_click(tab, "Step Back")
  expect words_in(tab, ".level b, .result b") == ["Brush washer", "0.0 cm"]
  expect tab.is_visible("Retry")
}

test "a touch-up that a crash interrupts goes on, and can be undone just to its start" {
  set_time_limit(3m)
  first = open_sample(marks: sample_wall().points)
  pause_and_click(first, "Patch F")
  drag_down(first, 5500, 3400, 200)
  pause_and_click(first, "Step Back")
  (revealed, on_disk) = (saved_in(first).marks, texts_in(first))
  for button in ["Patch B", "Touch up patch B"] { pause_and_click(first, button) }
  expect first.is_disabled("Undo")
  click_at(first, 2500, 600)
  click_at(first, 3000, 1000)
  drag_down(first, 2500, 600, 100)

  tab = crash(first, on_disk)
  tab.visit("/")
  expect selected_in(tab) == "B" and tab.has_text(css(".progress"), "17 of 18")
  expect tab.has_text(css(".prompt"), "Mark point 6.") and place_of(tab, 4) == "translate(2500 700)"

  pause_and_click(tab, "Undo")
  expect place_of(tab, 4) == "translate(2500 600)" and tab.texts(css(".mark")) == ["4", "5"]
  pause_and_click(tab, "Undo")
  expect tab.texts(css(".mark")) == ["4"]
  pause_and_click(tab, "Undo")
  tab.press("ctrl+z")
  expect tab.is_disabled("Undo") and selected_in(tab) == "B"
  expect saved_in(tab).marks == revealed[..3] and saved_in(tab).later_marks == revealed[6..]
}

test "a Step Back that's taken back after a reload stays so through a crash" {
  set_time_limit(3m)
  first = retry_missing([])
  for button in ["Patch D", "Step Back"] { pause_and_click(first, button) }
  first.reload()
  on_disk = texts_in(first)
  pause_and_click(first, "Undo")

  tab = crash(first, on_disk)
  tab.visit("/")
  expect selected_in(tab) == "D" and tab.has_text(css(".progress"), "18 of 18")
  expect tab.count(css(".stamp, .true-line")) == 0 and saved_in(tab).marks == sample_wall().points
}

type Deed =
  | mark
  | move_mark
  | undo
  | move_lift
  | step_back
  | retry
  | touch_up
  | whole_touch_up
  | next_wall
  | start_over
  | reload

fn perform(tab: BrowserTab, deed: Deed) {
  tab.focus(css("#patch"))
  match deed {
    :mark => for key in ["left", "enter"] { tab.press(key) }
    :move_mark => for key in ["m", "down", "enter"] { tab.press(key) }
    :undo => tab.press("ctrl+z")
    :move_lift => tab.press("n")
    :step_back => tab.press("s")
    :retry => if tab.is_visible("Retry this wall") { pause_and_click(tab, "Retry this wall") }
    :touch_up => tab.press("t")
    :whole_touch_up => for key in "t up enter up enter up enter s".split(' ') { tab.press(key) }
    :next_wall => if tab.is_visible("Next wall") { pause_and_click(tab, "Next wall") }
    :start_over => if tab.is_visible("Start over") {
      pause_and_click(tab, "Start over")
      pause_and_click(tab, "Erase")
    }
    :reload => tab.reload()
  }
}

type Deeds = List<Deed> where it.size <= 4

test "however many of her saves a crash takes, the page opens as her last step left it" (
  has_stepped_back: Bool,
  written: Deeds,
  lost: Deeds,
  is_all_lost: Bool,
  crashes_again: Bool,
) {
  set_time_limit(3m)
  var tab = open_sample(marks: sample_wall().points)
  perform(tab, if has_stepped_back { :step_back } else { :move_lift })
  for deed in written { perform(tab, deed) }
  on_disk = if is_all_lost { Map<Text, Text>() } else { texts_in(tab) }
  for deed in lost { perform(tab, deed) }
  (practice, screen) = (saved_in(tab), tab.texts(css(".level, main")))

  for _ in 0..if crashes_again { 2 } else { 1 } {
    tab = crash(tab, on_disk)
    tab.visit("/")
    expect tab.texts(css(".level, main")) == screen
    expect saved_in(tab) == practice
  }
}

test "the older practice is never on the screen while the newer one comes back" {
  first = open_sample(marks: sample_wall().points)
  on_disk = texts_in(first)
  pause_and_click(first, "Step Back")

  tab = crash(first, on_disk)
  always(() => not tab.is_visible("Step Back"), () => tab.visit("/"))
  expect tab.is_visible("Passed")
}

test "a backup that has fallen behind doesn't replace the save, and catches up" {
  first = open_sample(marks: sample_wall().points)
  on_disk = texts_in(first)
  behind = first.stored_file("practice.backup") else panic("there's no backup")
  pause_and_click(first, "Step Back")
  first.store_file("practice.backup", behind.body)
  first.reload()
  expect first.is_visible("Passed")

  tab = crash(first, on_disk)
  tab.visit("/")
  expect tab.is_visible("Passed")
}

test "a crash keeps the last step of two tabs, even if it returns to where one of them was" {
  first = open_sample(marks: sample_wall().points)
  second = open_tab("/")
  pause_and_click(first, "Patch B")
  pause_and_click(second, "Patch C")
  pause_and_click(first, "Patch B")
  second.close()

  tab = crash(first, Map())
  tab.visit("/")
  expect tab.texts(css(".mark")) == ["4", "5", "6"]
}

test "a wall that's only in the backup has its answer held back while storage is full" {
  tab = crash(open_sample(marks: sample_wall().points), Map())
  tab.set_storage_full(true)
  tab.visit("/")
  always(() => tab.count(css(".true-line")) == 0, () => pause_and_click(tab, "Step Back"))
  expect tab.has_text(css(".toast"), "no room to save your result")

  tab.set_storage_full(false)
  pause_and_click(tab, "Step Back")
  tab.reload()
  expect tab.is_visible("Passed")
}

test "a crash doesn't bring back a save that couldn't be read, and its text is still kept" {
  first = open_blank_tab()
  first.store(:local, "practice", "\{")
  on_disk = texts_in(first)
  first.visit("/")
  expect first.is_visible("Dismiss")
  perform(first, :mark)

  tab = crash(first, on_disk)
  tab.visit("/")
  expect tab.texts(css(".mark")) == ["1"]
  expect words_in(tab, "[role=alert]")
    == ["Your saved practice couldn’t be read, so its backup was used."]
  expect tab.stored(:local, "practice.unread") == "\{"
}
