// A browser that's killed loses its latest writes to `:local`, and keeps its files. These tests act
// that out, and slow/crash.py kills a real one.
import test_tabs { BrowserTab, open_blank_tab, wait }
import ./learner { click_at, open_sample, words_in }
import ./rules/sample { marks_off_by, sample_wall }

with test_tabs

fn texts_in(tab: BrowserTab) -> Map<Text, Text> {
  Map.of(tab.stored_keys(:local), key => (key, tab.stored(:local, key) else panic("it's listed")))
}

// Kills the browser a second from now, when only `on_disk` has been written. Returns a blank tab.
fn crash(tab: BrowserTab, on_disk: Map<Text, Text>) -> BrowserTab {
  wait(1s)
  tab.close()
  next = open_blank_tab()
  for key in next.stored_keys(:local) { next.store(:local, key, none) }
  for key, text in on_disk { next.store(:local, key, text) }
  next
}

test "a wall that was revealed just before a crash stays revealed, and can't raise her level" {
  set_time_limit(3m)
  first = open_sample(marks: marks_off_by(sample_wall(), _ => (150, 0)))
  on_disk = texts_in(first)
  first.click("Step Back")

  tab = crash(first, on_disk)
  tab.visit("/")
  expect words_in(tab, ".result b, .logbook li b") == ["15.0 cm", "Wall 1"]
  expect tab.is_visible("Not yet")

  tab.click("Retry this wall")
  for i, point in sample_wall().points {
    if i > 0 and i % 3 == 0 { tab.click("Next patch") }
    click_at(tab, point.x, point.y)
  }

  tab.click("Step Back")
  expect words_in(tab, ".level b, .result b") == ["Brush washer", "0.0 cm"]
  expect tab.is_visible("Retry")
}
