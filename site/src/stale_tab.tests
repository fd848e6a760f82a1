// A tab that's frozen, or in the back/forward cache, misses what the other tabs save.
import json
import test_tabs { BrowserTab, css, open_blank_tab }
import ./learner { saved_in }
import ./rules/practice { Practice }

with test_tabs

// Her practice on this wall, once she has made this many marks.
fn practice_at(wall_number: Int, marks: Int) -> Practice {
  var practice = Practice(1)
  for number in 1..=wall_number {
    practice.apply(:step_back)
    practice.apply(:next_wall(number))
    for i in 0..if number < wall_number { 18 } else { marks } {
      practice.apply(:go_to(i / 3))
      practice.apply(:mark(i, practice.wall.points[i]))
    }
  }

  practice
}

fn open_stale(shown: Practice, newest: Practice) -> BrowserTab {
  tab = open_blank_tab()
  tab.store(:local, "practice", json.encode(shown))
  tab.visit("/")
  tab.store(:local, "practice", json.encode(newest), is_heard: false)
  tab.focus(css("#patch"))
  tab
}

test "a mark in a stale tab doesn't replace one that she has made since" {
  tab = open_stale(practice_at(1, 0), practice_at(1, 2))
  for key in ["left", "enter"] { tab.press(key) }
  expect saved_in(tab).marks == practice_at(1, 2).marks
}

test "Step Back in a stale tab doesn't hand in another wall" {
  tab = open_stale(practice_at(1, 18), practice_at(2, 18))
  tab.click("Step Back")
  expect saved_in(tab).stage == :first_try
}
