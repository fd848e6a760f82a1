import test_tabs { css, open_tab, wait }
import ./page_helpers { click_at, open_sample, pause_and_click, words_in }
import ./rules/sample { sample_wall }

with test_tabs

test "a first visit has a scribbled wall with a sketch, and a patch with only scribbles" {
  tab = open_tab("/")
  expect tab.count(css(".wall .scribble")) > 80 and tab.count(css(".wall .sketch")) == 1
  expect tab.count(css(".patch path")) == tab.count(css(".patch .scribble path"))
}

test "README.md's example runs as shown" {
  set_time_limit(3m)
  tab = open_tab("/")
  expect tab.is_visible("Wall 1: the whale")
  for patch in 0..6 {
    if patch > 0 { pause_and_click(tab, "Next patch") }
    corner = (tab.attribute(css(".patch"), "viewBox") else "").split(' ')
      .list()
      .filter_map(it => it.to_int())
    for (x, y) in [(50, 50), (1550, 50), (50, 1550)] { click_at(tab, corner[0] + x, corner[1] + y) }
  }

  pause_and_click(tab, "Step Back")
  expect words_in(tab, ".result")[0].ends_with("This wall allows 9.0 cm.")
  expect words_in(tab, ".stamp, .outcome")
    == ["Not yet", "You stay at level 1. Pass a new wall at the first try to move on."]
}

test "both figures and the buttons fit a laptop's window, and nothing spills off a phone's" {
  tab = open_sample(marks: sample_wall().points)
  button = tab.bounding_box("Step Back")
  expect button.y + button.height <= 800.0

  tab.resize(340, 700)
  expect not tab.overflows_horizontally(css("html"))
  tab.click("Step Back")
  wait(3s)
  expect not tab.overflows_horizontally(css("html"))
}

test "nothing that a person does at random breaks the page" {
  set_time_limit(3m)
  tab = open_sample(marks: sample_wall().points)
  tab.run_random_steps(40)
  expect tab.count(css(".patch")) == 1
}
