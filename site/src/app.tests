import test_tabs { css, open_tab, wait }
import ./page_helpers { open_sample }
import ./rules/sample { sample_wall }

with test_tabs

test "a first visit has a scribbled wall with a sketch, and a patch with only scribbles" {
  tab = open_tab("/")
  expect tab.count(css(".wall .scribble")) > 80 and tab.count(css(".wall .sketch")) == 1
  expect tab.count(css(".patch path")) == tab.count(css(".patch .scribble path"))
}

test "both figures and the buttons fit a laptop's window, and nothing spills off a phone's" {
  tab = open_sample(marks: sample_wall().points)
  button = tab.bounding_box("Step Back")
  expect button.y + button.height <= 800.0

  tab.resize(340, 700)
  expect not tab.overflows_horizontally(css("html"))
  tab.click("Step Back")
  wait(3s)
  expect not tab.overflows_horizontally(css("html"))
}

test "nothing that a person does at random breaks the page" {
  set_time_limit(3m)
  tab = open_sample(marks: sample_wall().points)
  tab.run_random_steps(40)
  expect tab.count(css(".patch")) == 1
}
