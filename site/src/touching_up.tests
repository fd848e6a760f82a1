import test_tabs { BrowserTab, css, open_tab }
import ./page_helpers {
  click_marks, flagged_in, mark_patch, open_sample, pause_and_click, saved_in, selected_in,
  step_back_missing, verdict_in, words_in,
}
import ./rules/sample { marks_off_by, sample_wall }

with test_tabs

fn mural_in(tab: BrowserTab) -> Text? { tab.attribute(css(".wall .marked-line:not(.halo)"), "d") }

test "a touch-up wipes one patch, hides the answer and holds the lift" {
  tab = step_back_missing([(8, 600), (16, 300)])
  if each(true, false) { pause_and_click(tab, "Touch up patch C") } else { tab.press("t") }
  expect tab.count(css(".mark, .true-line, .true-point, .marked-line, .miss")) == 0
  expect tab.count(css(".stray-ring, .flag, .verdict, .findings")) == 0
  expect tab.has_text(css(".progress"), "15 of 18") and tab.texts(css(".target.next")) == ["7"]
  expect tab.is_focused(css("#patch"))

  wiped = saved_in(tab)
  for key in ["n", "p", "s", "t", "ctrl+z"] {
    tab.press(key)
    expect saved_in(tab) == wiped
  }

  for letter in "ABDEF".chars { expect tab.is_disabled("Patch {letter}") }
  for button in ["Undo", "Next patch", "Step Back"] { expect tab.is_disabled(button) }
}

test "she mends two patches in turn, and her first try stays in the logbook" {
  set_time_limit(3m)
  tab = step_back_missing([(8, 600), (16, 300)])
  expect verdict_in(tab)
    == ["Not yet", "5.0 cm", "2 strays failed the wall, despite a good average."]
  dented = mural_in(tab)

  pause_and_click(tab, "Touch up patch C")
  mark_patch(tab, 2)
  pause_and_click(tab, "Step Back")
  expect verdict_in(tab) == [
    "Touched up",
    "1.7 cm",
    "Patch C went from 20.0 cm to 0.0 cm.",
    "One stray would have failed the wall, despite a good average.",
  ]
  expect selected_in(tab) == "C" and flagged_in(tab) == "F"
  expect words_in(tab, ".stray") == ["Mark 16 in patch F is 30.0 cm off."]

  pause_and_click(tab, "Patch F has a stray")
  expect words_in(tab, ".change") == ["Patch C went from 20.0 cm to 0.0 cm."]
  pause_and_click(tab, "Touch up patch F")
  mark_patch(tab, 5)
  pause_and_click(tab, "Step Back")
  expect verdict_in(tab)
    == ["Touched up", "0.0 cm", "Patch F went from 10.0 cm to 0.0 cm.", "No strays."]
  expect mural_in(tab) == tab.attribute(css(".wall .true-line:not(.halo)"), "d")
  expect words_in(tab, ".level b, .logbook li p") == ["Brush washer", "Wall 1 5.0 cm, 2 strays"]
  expect tab.attribute(css("#outline-1 + path"), "d") == dented
}

test "worse marks stand too, and a retry still clears the whole wall" {
  set_time_limit(3m)
  tab = step_back_missing([])
  expect words_in(tab, ".level b, .stamp") == ["Ladder holder", "Passed"]
  for (lean, average, change) in [
    (150, "2.5 cm", "0.0 cm to 15.0 cm"), (30, "0.5 cm", "15.0 cm to 3.0 cm"),
  ] {
    pause_and_click(tab, "Touch up patch A")
    mark_patch(tab, 0, lean: lean)
    pause_and_click(tab, "Step Back")
    expect verdict_in(tab) == ["Touched up", average, "Patch A went from {change}.", "No strays."]
  }

  expect words_in(tab, ".level b, .logbook li p") == ["Ladder holder", "Wall 1 0.0 cm, passed"]

  pause_and_click(tab, "Retry this wall")
  expect words_in(tab, ".progress")[0].starts_with("0 of 18")
  click_marks(tab, marks_off_by(sample_wall(), i => (if i / 3 == 3 { 60 } else { 0 }, 0)))
  pause_and_click(tab, "Step Back")
  expect verdict_in(tab) == ["Retry", "1.0 cm", "No strays."]

  pause_and_click(tab, "Touch up patch D")
  mark_patch(tab, 3)
  pause_and_click(tab, "Step Back")
  expect verdict_in(tab)
    == ["Touched up", "0.0 cm", "Patch D went from 6.0 cm to 0.0 cm.", "No strays."]
}

test "the findings follow a touch-up, but the tip and the next wall don't" {
  tab = step_back_missing([(1, 600)])
  expect tab.is_visible("You confused similar scribbles.")
  tab.press("t")
  mark_patch(tab, 0)
  tab.press("s")
  expect words_in(tab, ".findings b, .manual-page h2")
    == ["No pattern.", "Know a scribble by its neighbor"]
  expect tab.has_text(css(".up-next"), "That goes by your first try.")

  pause_and_click(tab, "Next wall")
  expect tab.has_text(css(".brief"), "A drill for similar scribbles")
  expect words_in(tab, ".progress")[0].starts_with("0 of 18")
}

test "T does nothing until she has stepped back" {
  tab = open_sample(marks: sample_wall().points)
  tab.press("t")
  expect tab.has_text(css(".progress"), "18 of 18") and not tab.is_focused(css("#patch"))
}

test "two tabs share a touch-up, and it lasts through a reload, finished or not" {
  first = step_back_missing([(8, 600)])
  second = open_tab("/")
  first.press("t")
  for tab in [second, first, first] {
    for key in [if tab == first { "left" } else { "up" }, "enter"] {
      tab.press_in(css("#patch"), key)
    }

    second.reload()
    expect second.texts(css("main")) == first.texts(css("main"))
  }

  pause_and_click(second, "Step Back")
  second.reload()
  for tab in [first, second] {
    // The three misses are 61.0, 5.0 and 72.1 cm.
    expect verdict_in(tab) == [
      "Touched up",
      "7.7 cm",
      "Patch C went from 20.0 cm to 46.0 cm.",
      "2 strays would have failed the wall, despite a good average.",
    ]
  }
}

test "the keyboard's crosshairs don't show where a wiped mark was" {
  tab = open_sample(marks: sample_wall().points[..17])
  pause_and_click(tab, "Patch F")
  for key in ["left", "enter", "s", "t"] { tab.press_in(css("#patch"), key) }
  for _ in 0..2 {
    expect tab.has_text(css(".progress"), "15 of 18") and tab.count(css(".guides")) == 0
    tab.press("up")
    expect tab.attribute(css(".guides"), "transform") == "translate(5000 2950)"
    for key in ["enter", "up", "enter", "up", "enter", "s", "t"] { tab.press(key) }
  }
}
