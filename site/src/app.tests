import test_tabs { css, open_tab }
import ./learner { open_sample }

with test_tabs

test "a first visit has a scribbled wall with a sketch, and a patch with only scribbles" {
  tab = open_tab("/")
  expect tab.count(css(".wall .scribble")) > 80 and tab.count(css(".wall .sketch")) == 1
  expect tab.count(css(".patch path")) == tab.count(css(".patch .scribble path"))
}

test "the two figures agree about where the patch is" {
  tab = open_sample()
  expect tab.attribute(css(".patch"), "viewBox") == "200 200 1600 1600"
  expect tab.count(css(`.reach[style*="200px 200px"]`)) == 1
  expect tab.count(css(".patch .scribble")) == 3
  expect tab.texts(css(".target")) == ["1", "2", "3"]
  expect tab.attribute(css(".target.next"), "transform") == "translate(500 600)"
}

test "from level 4, only the lift shows where the patch is" {
  tab = open_sample(level: 4)
  expect tab.count(css(".reach")) == 0 and tab.count(css(".lift")) == 1
}
