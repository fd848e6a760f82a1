// Reads back what the figures draw, since a learner takes her measurements from them.
import test_tabs { BrowserTab, css, wait }
import ./page_helpers { click_at, open_sample, pause_and_click, step_back_with }
import ./rules/sample { marks_off_by, sample_wall }

with test_tabs

fn wall_pixels(tab: BrowserTab) -> F64 {
  wait(1s)
  tab.bounding_box(css(".wall")).width
}

test "the sketch goes through the true points, and a scribble is in one place in both figures" {
  tab = open_sample(marks: marks_off_by(sample_wall(), _ => (30, 40)))
  sketch = tab.attribute(css(".sketch"), "d") else ""
  expect sample_wall().points.all(point => sketch.contains(" {point.x},{point.y} "))
  expect tab.count(css(`.wall .scribble[transform^="translate(1100 450)"]`)) == 1
  expect tab.count(css(`.patch .scribble[transform^="translate(1100 450)"]`)) == 1
}

test "the two figures agree about where the patch is" {
  tab = open_sample()
  expect tab.attribute(css(".patch"), "viewBox") == "200 200 1600 1600"
  expect tab.count(css(`.reach[style*="200px 200px"]`)) == 1
  expect tab.count(css(".patch .scribble")) == 3
  expect tab.texts(css(".target")) == ["1", "2", "3"]
  expect tab.attribute(css(".target.next"), "transform") == "translate(500 600)"
}

test "from level 4, only the lift shows where the patch is" {
  tab = open_sample(level: 4)
  expect tab.count(css(".reach")) == 0 and tab.count(css(".lift")) == 1
}

test "the lift and the frame follow the patch" {
  tab = open_sample(marks: sample_wall().points)
  pause_and_click(tab, "Patch F")
  expect tab.count(css(`.reach[style*="4200px 2200px"]`)) == 1
  expect tab.count(css(`.lift[style*="5000px"] .platform[style*="3830px"]`)) == 1
}

test "the answer joins each true point to its mark" {
  tab = step_back_with(_ => (30, 40))
  expect tab.count(css(`.true-point[cx="500"][cy="600"]`)) == 1
  expect tab.count(css(`.patch line[x1="500"][y1="600"][x2="530"][y2="640"]`)) == 1
  expect tab.count(css(`.wall .mark[cx="530"][cy="640"]`)) == 1
}

test "a wall keeps its own allowance after it has raised her level" {
  tab = step_back_with(_ => (30, 40))
  expect tab.has_text(css(".level"), "Level 2") and tab.has_text(css(".brief"), "within 9.0")
  expect tab.attribute(css("circle.allowance"), "r") == "90"
}

test "a photo that's zoomed in goes back to the whole wall when she steps back" {
  tab = open_sample(marks: sample_wall().points)
  whole = wall_pixels(tab)
  pause_and_click(tab, "Zoom in")
  expect wall_pixels(tab) > 1.5 * whole
  pause_and_click(tab, "Step Back")
  expect wall_pixels(tab) == whole
}

test "it stays zoomed in while she works on one patch, and not once she moves to the next" {
  set_time_limit(3m)
  tab = open_sample(marks: sample_wall().points[..3])
  whole = wall_pixels(tab)
  pause_and_click(tab, "Zoom in")
  zoomed = wall_pixels(tab)
  expect zoomed > 1.5 * whole

  pause_and_click(tab, "Undo")
  expect wall_pixels(tab) == zoomed and tab.count(css(".mark")) == 2
  click_at(tab, 1500, 1400)
  expect wall_pixels(tab) == zoomed and tab.count(css(".mark")) == 3
  pause_and_click(tab, "Next patch")
  expect wall_pixels(tab) == whole
}

test "the lift is drawn in front of the sidewalk, and behind every scribble" {
  tab = open_sample()
  expect tab.count(css(".sidewalk ~ .lift ~ .doodles .scribble")) == sample_wall().scribbles.size
}
