import json
import test_tabs { css }
import ./page_helpers { open_after, pause_and_click, saved_in, words_in }
import ./rules/wall { Wall }

with test_tabs

test "the logbook lists the newest wall first, and judges each by its own level" {
  tab = open_after([80, 80, 0, 60, 10])
  expect words_in(tab, ".logbook li") == [
    "Wall 5 1.0 cm, passed No pattern",
    "Wall 4 6.0 cm Drift",
    "Wall 3 0.0 cm, passed No pattern",
    "Wall 2 8.0 cm Drift",
    "Wall 1 8.0 cm, passed Drift",
  ]
  expect words_in(tab, ".level") == ["Level 4 of 7: Improver"] and tab.count(css(".reached")) == 4

  thumbnail = tab.attribute(css("#outline-5 + path"), "d")
  expect thumbnail == tab.attribute(css(".wall .marked-line:not(.halo)"), "d")
}

test "a habit that kept coming back is tallied, and gets one more drill after a clean wall" {
  tab = open_after([80, 80, 0, 60, 10])
  expect words_in(tab, ".habits li") == [
    "Drift on 2 of 4 walls",
    "Similar scribbles on 0 of 4 walls",
    "Empty stretches on 0 of 4 walls",
  ]
  expect tab.count(css(".tally.seen")) == 2
  expect tab.has_text(css(".up-next"), "one more to be sure")
}

test "the logbook gives its limit once it's full" {
  set_time_limit(3m)
  (tries, has_line, oldest) = each((23, false, 1), (24, true, 1), (25, true, 2))
  tab = open_after(List.filled(tries, 0))
  expect tab.is_visible("The logbook keeps your latest 24 walls.") == has_line
  expect words_in(tab, ".logbook li b")
    == List.filled_by(tries - oldest + 1, i => "Wall {tries - i}")
}

test "starting over asks first" {
  tab = open_after([0])
  pause_and_click(tab, "Start over")
  pause_and_click(tab, "Cancel")
  expect words_in(tab, ".level b") == ["Ladder holder"]

  pause_and_click(tab, "Start over")
  pause_and_click(tab, "Erase")
  tab.reload()
  expect words_in(tab, ".level b") == ["Brush washer"] and tab.count(css(".logbook")) == 0
}

// A design comes round again, and then only the seed keeps it from being a wall that she has seen.
test "moving on or starting over from the same place gives a new wall each time" {
  buttons = each<List<Text>>(["Next wall"], ["Start over", "Erase"])
  tab = open_after([0])
  start = saved_in(tab)
  var walls: List<Wall> = [start.wall]
  for _ in 0..2 {
    tab.store(:local, "practice", json.encode(start))
    for button in buttons { pause_and_click(tab, button) }
    expect not walls.has(saved_in(tab).wall)
    walls.push(saved_in(tab).wall)
  }
}
