// A save or a backup that can't be read.
import json
import test_tabs { BrowserTab, css, open_tab, wait }
import ./backup { Backup }
import ./page_helpers {
  open_sample, open_saved, pause_and_click, saved_in, step_back_with, words_in,
}
import ./rules/helpers { finish_wall }
import ./rules/practice { Practice }
import ./rules/sample { sample_wall }

with test_tabs

const notice = "Your saved practice couldn’t be read, so this is a fresh start."

fn go_on(tab: BrowserTab, by_marking: Bool) {
  if not by_marking { return pause_and_click(tab, "Dismiss") }
  for key in ["left", "enter"] { tab.press_in(css("#patch"), key) }
}

test "a first visit has no notice" { expect not open_tab("/").is_visible(notice) }

test "a save that's damaged, or that breaks the rules, gives a fresh start" {
  unearned = json.encode(Practice(1)).replace("first_try", "first_look")
  tab = open_saved(each("\{", unearned))
  expect tab.is_visible("Wall 1: the whale") and tab.is_disabled("Step Back")
}

test "the notice stays until she dismisses it or makes a mark, and the text is kept" {
  tab = open_saved("\{")
  expect tab.is_visible(notice) and words_in(tab, ".level b") == ["Brush washer"]
  for key in ["s", "n", "ctrl+z", "left"] { tab.press_in(css("#patch"), key) }
  pause_and_click(tab, "Patch A")
  wait(1m)
  expect tab.is_visible(notice)
  tab.reload()
  expect tab.is_visible(notice)

  sketch = tab.attribute(css(".sketch"), "d")
  go_on(tab, each(true, false))
  expect not tab.is_visible(notice)
  tab.press("ctrl+z")
  tab.reload()
  expect tab.attribute(css(".sketch"), "d") == sketch
  expect not tab.is_visible(notice) and tab.stored(:local, "practice.unread") == "\{"
}

test "the notice goes even if nothing can be saved" {
  tab = open_saved("\{")
  tab.set_storage_full(true)
  go_on(tab, each(true, false))
  expect not tab.is_visible(notice)
  for key in ["s", "ctrl+z"] { tab.press(key) }
  expect not tab.is_visible(notice) and tab.stored(:local, "practice") == "\{"
}

test "dismissing the notice in a stale tab doesn't replace what she has saved since" {
  tab = open_saved("\{")
  tab.store(:local, "practice", json.encode(Practice(1)), is_heard: false)
  pause_and_click(tab, "Dismiss")
  expect not tab.is_visible(notice) and saved_in(tab) == Practice(1)
}

test "a damaged backup leaves the save alone" {
  tab = open_sample(marks: sample_wall().points)
  tab.store_file("practice.backup", "\{".bytes)
  tab.reload()
  expect tab.has_text(css(".progress"), "18 of 18")
}

test "a damaged backup gets the notice if it's all that she has" {
  tab = open_tab("/")
  tab.store_file("practice.backup", "\{".bytes)
  tab.reload()
  expect tab.is_visible(notice)
  pause_and_click(tab, "Dismiss")
  expect tab.stored(:local, "practice.unread") == "\{"
}

const restored_notice = "Your saved practice couldn’t be read, so its backup was used."

// Cuts the save's text short, and returns what's left of it.
fn cut_save(tab: BrowserTab, size: Int, is_heard: Bool = false) -> Text {
  saved = tab.stored(:local, "practice") else panic("nothing is saved")
  tab.store(:local, "practice", saved.first_bytes(size), is_heard: is_heard)
  saved.first_bytes(size)
}

test "a damaged save is restored from the backup, she's told, and its text is kept" {
  tab = step_back_with(_ => (0, 0), level: 2)
  rest = cut_save(tab, 500)
  tab.reload()
  expect words_in(tab, ".level b, .stamp") == ["Apprentice", "Passed"]
  expect words_in(tab, "[role=alert]") == [restored_notice]
  expect rest.size == 500 and tab.stored(:local, "practice.unread") == rest

  pause_and_click(tab, "Dismiss")
  expect not tab.is_visible(restored_notice)
  tab.reload()
  expect words_in(tab, ".level b, .stamp, [role=alert]") == ["Apprentice", "Passed"]
}

test "with the backup damaged too, she gets a fresh start" {
  tab = step_back_with(_ => (0, 0), level: 2)
  rest = cut_save(tab, 500)
  tab.store_file("practice.backup", "\{".bytes)
  tab.reload()
  expect words_in(tab, ".level b, [role=alert]") == ["Brush washer", notice]
  pause_and_click(tab, "Dismiss")
  expect tab.stored(:local, "practice.unread") == rest
}

type Noticed = on_reload | at_once | at_her_next_step | by_a_tab_that_missed_it_all

test "however a save is damaged and whatever she does next, her level and logbook last" {
  set_time_limit(3m)
  noticed = each(Noticed.on_reload, :at_once, :at_her_next_step, :by_a_tab_that_missed_it_all)
  (is_cut, is_full) = (each(true, false), each(false, true))

  var practice = Practice(1)
  finish_wall(edit practice, 0)
  practice.apply(:next_wall(2))

  // Another tab saves that and backs it up, and then its text is damaged.
  tab = open_tab("/")
  saved = json.encode(practice)
  tab.store(:local, "practice", saved, is_heard: noticed != :by_a_tab_that_missed_it_all)
  tab.store(:local, "practice.stamp", "1", is_heard: false)
  tab.store_file("practice.backup", json.encode(Backup { stamp: 1, practice }).bytes)
  damaged = if is_cut { saved.first_bytes(500) } else { saved.replace("first_try", "first_look") }
  tab.store(:local, "practice", damaged, is_heard: noticed == :at_once)
  tab.set_storage_full(is_full)
  if noticed == :on_reload { tab.reload() }

  if each(false, true) {
    tab.press("n")
    if tab.is_visible("Dismiss") { pause_and_click(tab, css(".alert button")) }
  }

  for _ in 0..2 { go_on(tab, true) }
  expect words_in(tab, ".level b, .logbook li b") == ["Ladder holder", "Wall 1"]

  tab.set_storage_full(false)
  tab.reload()
  expect saved_in(tab).level == 2 and saved_in(tab).logbook == practice.logbook
  expect saved_in(tab).wall == practice.wall and tab.stored(:local, "practice.unread") == damaged
}

test "a save that's damaged while the page is open is restored, even in a tab that's behind" {
  tab = open_sample(marks: sample_wall().points)
  var practice = saved_in(tab)
  if each(false, true) { practice.apply(:step_back) }
  backup =
    json.decode<Backup>(tab.stored_file("practice.backup")?.body else panic("there's no backup"))
  tab.store_file("practice.backup", json.encode(Backup { ..backup, practice }).bytes)

  is_heard = each(true, false)
  rest = cut_save(tab, 500, is_heard: is_heard)
  if not is_heard { tab.press("n") }
  expect words_in(tab, "[role=alert]") == [restored_notice]
  pause_and_click(tab, "Dismiss")
  expect words_in(tab, "[role=alert]") == []

  tab.press("n")
  practice.apply(:go_to(1))
  expect saved_in(tab) == practice and tab.stored(:local, "practice.unread") == rest
}

test "a backup that has missed a reveal doesn't let that wall raise her level" {
  tab = open_sample(level: 2, marks: sample_wall().points)
  behind = tab.stored_file("practice.backup") else panic("there's no backup")
  pause_and_click(tab, "Step Back")
  tab.store_file("practice.backup", behind.body)
  tab.store(:local, "practice", each<Text?>(none, "\{"), is_heard: false)
  for _ in 0..each(1, 2) { tab.reload() }
  expect tab.has_text(css(".progress"), "18 of 18")

  pause_and_click(tab, "Step Back")
  expect words_in(tab, ".level b, .stamp") == ["Ladder holder", "Retry"]
}
