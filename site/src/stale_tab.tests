// A tab that's frozen, or in the back/forward cache, misses what the other tabs save.
import json
import test_tabs { BrowserTab, css }
import ./page_helpers { open_sample, open_saved, pause_and_click, saved_in }
import ./rules/helpers { finish_wall, mark_wall }
import ./rules/practice { Practice }
import ./rules/sample { sample_wall }

with test_tabs

// Her practice on this wall, once she has made this many marks.
fn practice_at(wall_number: Int, marks: Int) -> Practice {
  var practice = Practice(1)
  for number in 2..=wall_number {
    finish_wall(edit practice, 0)
    practice.apply(:next_wall(number))
  }

  mark_wall(edit practice, practice.wall.points[..marks])
  practice
}

// Another tab saves `newest`, and this one doesn't hear of it.
fn miss_save(tab: BrowserTab, newest: Practice) {
  tab.store(:local, "practice", json.encode(newest), is_heard: false)
  tab.focus(css("#patch"))
}

test "a mark in a stale tab doesn't replace one that she has made since" {
  tab = open_saved(json.encode(practice_at(1, 0)))
  miss_save(tab, practice_at(1, 2))
  for key in ["left", "enter"] { tab.press(key) }
  expect saved_in(tab).marks == practice_at(1, 2).marks
}

test "Step Back in a stale tab doesn't hand in another wall" {
  tab = open_saved(json.encode(practice_at(1, 18)))
  miss_save(tab, practice_at(2, 18))
  tab.click("Step Back")
  expect saved_in(tab).stage == :first_try
}

test "Undo in a tab that still shows the answer doesn't take off a mark" {
  var shown = practice_at(1, 18)
  shown.apply(:step_back)
  var newest = copy shown
  newest.apply(:undo)

  tab = open_saved(json.encode(shown))
  miss_save(tab, newest)
  tab.click("Undo")
  expect saved_in(tab) == newest and tab.has_text(css(".progress"), "18 of 18")
}

type MarkCount = Int where 0 <= it <= 18
type Progress = marked(MarkCount) | full | revealed | retrying | touching_up
data Place { is_second_wall: Bool, progress: Progress }

fn Place.practice(self) -> Practice {
  marks = if @progress is :marked(count) { count } else { 18 }
  var practice = practice_at(if @is_second_wall { 2 } else { 1 }, marks)
  if @progress is :revealed | :retrying | :touching_up { practice.apply(:step_back) }
  if @progress is :retrying { practice.apply(:retry) }
  if @progress is :touching_up { practice.apply(:touch_up(2)) }
  practice
}

type Deed = mark | undo | move_lift | step_back | retry | touch_up | next_wall

test "whatever she does in a stale tab only brings it up to date" (
  shown: Place,
  newest: Place,
  deed: Deed,
) {
  (seen, saved) = (shown.practice(), newest.practice())
  if seen == saved { return }

  tab = open_saved(json.encode(seen))
  miss_save(tab, saved)
  match deed {
    :mark if seen.next_point() is not none => for key in ["left", "enter"] { tab.press(key) }
    :undo => tab.press("ctrl+z")
    :move_lift => tab.press(if seen.patch == 0 { "n" } else { "p" })
    :retry if seen.stage.is_stepped_back => tab.click("Retry this wall")
    :touch_up if seen.stage.is_stepped_back => tab.press("t")
    :next_wall if seen.stage.is_stepped_back => tab.click("Next wall")
    else => tab.press("s")
  }

  expect saved_in(tab) == saved
  expect tab.has_text(css("#wall-title"), "Wall {saved.wall_number}:")
  expect tab.count(css(".patch .mark")) == min(3, saved.marks.size - 3 * saved.patch)
  expect tab.has_text(css(".toast"), "out of date")
}

test "a tab that hasn't heard of the reveal can't hand in the wall as a first try" {
  stale = open_sample(marks: sample_wall().points)
  saved = stale.stored(:local, "practice") else ""
  stale.store(
    :local,
    "practice",
    saved.replace(`"level":`, `"stage":"retry","level":`),
    is_heard: false,
  )
  pause_and_click(stale, "Step Back")  // This only brings it up to date.
  pause_and_click(stale, "Step Back")
  expect stale.has_text(css(".outcome"), "this doesn’t count toward your level")
}

test "a tab that missed a change of wall holds the answer back too" {
  stale = open_sample(marks: sample_wall().points)
  saved = stale.stored(:local, "practice") else ""
  stale.store(:local, "practice", saved.replace("whale", "wren"), is_heard: false)
  stale.set_storage_full(true)
  always(
    () => stale.count(css(".true-line")) == 0,
    () => {
      pause_and_click(stale, "Step Back")  // This only brings it up to date.
      pause_and_click(stale, "Step Back")
    },
  )
  expect stale.has_text(css(".toast"), "no room to save your result")
}
