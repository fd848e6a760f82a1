import json
import test_tabs { BrowserTab, css, open_blank_tab, open_tab, wait }
import ./learner { saved_in, step_back_with, words_in }
import ./rules/practice { Practice }

with test_tabs

const notice = "Your saved practice couldn’t be read, so this is a fresh start."

fn open_damaged() -> BrowserTab {
  tab = open_blank_tab()
  tab.store(:local, "practice", "\{")
  tab.visit("/")
  tab
}

fn go_on(tab: BrowserTab, by_marking: Bool) {
  if not by_marking { return tab.click("Dismiss") }
  for key in ["left", "enter"] { tab.press_in(css("#patch"), key) }
}

test "a first visit has no notice" { expect not open_tab("/").is_visible(notice) }

test "the notice stays until she dismisses it or makes a mark, and the text is kept" {
  tab = open_damaged()
  expect tab.is_visible(notice) and words_in(tab, ".level b") == ["Brush washer"]
  for key in ["s", "n", "ctrl+z", "left"] { tab.press_in(css("#patch"), key) }
  tab.click("Patch A")
  wait(1m)
  expect tab.is_visible(notice)
  tab.reload()
  expect tab.is_visible(notice)

  sketch = tab.attribute(css(".sketch"), "d")
  go_on(tab, each(true, false))
  expect not tab.is_visible(notice)
  tab.press("ctrl+z")
  tab.reload()
  expect tab.attribute(css(".sketch"), "d") == sketch
  expect not tab.is_visible(notice) and tab.stored(:local, "practice.unread") == "\{"
}

test "the notice goes even if nothing can be saved" {
  tab = open_damaged()
  tab.set_storage_full(true)
  go_on(tab, each(true, false))
  expect not tab.is_visible(notice)
  for key in ["s", "ctrl+z"] { tab.press(key) }
  expect not tab.is_visible(notice) and tab.stored(:local, "practice") == "\{"
}

test "dismissing the notice in a stale tab doesn't replace what she has saved since" {
  tab = open_damaged()
  tab.store(:local, "practice", json.encode(Practice(1)), is_heard: false)
  tab.click("Dismiss")
  expect not tab.is_visible(notice) and saved_in(tab) == Practice(1)
}

test "a damaged backup gets the notice if it's all that she has" {
  tab = open_tab("/")
  tab.store_file("practice.backup", "\{".bytes)
  tab.reload()
  expect tab.is_visible(notice)
  tab.click("Dismiss")
  expect tab.stored(:local, "practice.unread") == "\{"
}

const restored_notice = "Your saved practice couldn’t be read, so its backup was used."

// Cuts the save's text short, and returns what's left of it.
fn cut_save(tab: BrowserTab, size: Int, is_heard: Bool = false) -> Text {
  saved = tab.stored(:local, "practice") else panic("nothing is saved")
  tab.store(:local, "practice", saved.first_bytes(size), is_heard: is_heard)
  saved.first_bytes(size)
}

test "a damaged save is restored from the backup, she's told, and its text is kept" {
  tab = step_back_with(_ => (0, 0), level: 2)
  rest = cut_save(tab, 500)
  tab.reload()
  expect words_in(tab, ".level b, .stamp") == ["Apprentice", "Passed"]
  expect words_in(tab, "[role=alert]") == [restored_notice]
  expect rest.size == 500 and tab.stored(:local, "practice.unread") == rest

  tab.click("Dismiss")
  expect not tab.is_visible(restored_notice)
  tab.reload()
  expect words_in(tab, ".level b, .stamp, [role=alert]") == ["Apprentice", "Passed"]
}

test "with the backup damaged too, she gets a fresh start" {
  tab = step_back_with(_ => (0, 0), level: 2)
  rest = cut_save(tab, 500)
  tab.store_file("practice.backup", "\{".bytes)
  tab.reload()
  expect words_in(tab, ".level b, [role=alert]") == ["Brush washer", notice]
  tab.click("Dismiss")
  expect tab.stored(:local, "practice.unread") == rest
}
