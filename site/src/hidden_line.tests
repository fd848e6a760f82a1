// Does the same work on two walls that differ only in their design, and compares what the close-up
// draws. So a hint is caught whatever it's called, and so is a pull toward a true point.
import test_tabs { BrowserTab, css }
import ./page_helpers { click_at, mark_patch, open_sample, pause_and_click, place_of, press_at }
import ./rules/geometry { Point }
import ./rules/mural { Motif }
import ./rules/sample { marks_off_by, sample_wall }
import ./rules/wall { Wall }

with test_tabs

const close_up = "figure:has(#patch)"

// A test can't list an element's attributes, so these are the ones that can place or style a shape.
const attributes = """
  class style hidden viewBox transform d points x y cx cy r rx ry x1 y1 x2 y2 width height href
  fill stroke stroke-width stroke-dasharray opacity visibility display title aria-label
  """

// Every point is 30 cm or more from the sample's. The work below is done beside the sample's
// points, so it's good on that wall and bad on this one.
fn other_wall() -> Wall {
  points = marks_off_by(sample_wall(), i => (200, -230 - 5 * i))
  Wall { ..sample_wall(), motif: Motif { design: :fox, is_mirrored: true }, points }
}

fn good_marks(count: Int) -> List<Point> { marks_off_by(sample_wall(), _ => (9, -12))[..count] }

// The close-up's text, and a line for each of its elements and attributes.
fn drawing_in(tab: BrowserTab) -> List<Text> {
  var lines = tab.texts(css("{close_up}, .controls"))
  read_element(tab, close_up, attributes.replace("\n", " ").split(' ').list(), edit lines)
  lines
}

fn read_element(tab: BrowserTab, selector: Str, names: [Str], edit lines: List<Text>) {
  lines.push(selector)
  in_use = names.filter(name => tab.count(css("{selector}[{name}], {selector} [{name}]")) > 0)
  for name in in_use {
    if tab.attribute(css(selector), name) is some(value) { lines.push("{name}={value}") }
  }

  for child in 1..=tab.count(css("{selector} > *")) {
    read_element(tab, "{selector} > :nth-child({child})", in_use, edit lines)
  }
}

// `work` returns the drawings that it saw.
fn expect_same_on_both(marks: [Point], work: fn(BrowserTab) -> List<Text>) {
  seen = [sample_wall(), other_wall()].map(wall => {
    tab = open_sample(wall: wall, marks: marks)
    lines = work(tab)
    tab.close()
    lines
  })

  expect seen[0] == seen[1]
}

test "the design doesn't show in the middle of a wall" {
  set_time_limit(3m)
  expect_same_on_both(good_marks(7), tab => {
    pause_and_click(tab, "Patch C")
    tab.point_at(css(".patch"), 5004.0, 1003.0)
    var seen = drawing_in(tab)
    click_at(tab, 5004, 1003)
    click_at(tab, 5460, 1430)
    seen += drawing_in(tab)
    expect seen.has("transform=translate(5460 1430)")

    pause_and_click(tab, "Undo")
    seen + drawing_in(tab)
  })
}

test "the design doesn't show while a mark is dragged, or aimed from the keyboard" {
  set_time_limit(3m)
  expect_same_on_both(good_marks(1), tab => {
    press_at(tab, 509, 588)
    tab.point_at(css(".patch"), 503.0, 604.0)
    var seen = drawing_in(tab)
    expect seen.has("class=guides") and place_of(tab, 1) == "translate(503 604)"

    tab.pointer_up()
    tab.press_in(css("#patch"), "shift+right")
    expect tab.attribute(css(".guides"), "transform") == "translate(1010 1000)"
    seen += drawing_in(tab)
    tab.press("enter")
    seen += drawing_in(tab)
    for key in ["m", "shift+left"] { tab.press(key) }
    expect place_of(tab, 1) == "translate(493 604)"
    seen + drawing_in(tab)
  })
}

test "the design doesn't show on a full wall, or on a retry" {
  set_time_limit(3m)
  expect_same_on_both(good_marks(18), tab => {
    var seen = drawing_in(tab)
    pause_and_click(tab, "Step Back")
    pause_and_click(tab, "Retry this wall")
    seen += drawing_in(tab)
    click_at(tab, 503, 604)
    seen + drawing_in(tab)
  })
}

test "the design doesn't show once a Step Back is taken back" {
  set_time_limit(3m)
  expect_same_on_both(good_marks(18), tab => {
    pause_and_click(tab, "Patch C")
    before = drawing_in(tab)
    for button in ["Step Back", "Undo"] { pause_and_click(tab, button) }

    // A class that's turned back on goes to the end of the list.
    expect drawing_in(tab).map(line => line.replace("full open", "open full")) == before
    before
  })
}

test "neither the design nor her wiped marks show in a touch-up" {
  set_time_limit(3m)
  seen = [(sample_wall(), 9), (other_wall(), -80)].map(((wall, lean)) => {
    tab = open_sample(wall: wall, marks: marks_off_by(sample_wall(), _ => (lean, 0)))
    pause_and_click(tab, "Step Back")
    pause_and_click(tab, css(".heading [role=tab]:nth-child(3)"))
    pause_and_click(tab, "Touch up patch C")
    var lines = drawing_in(tab)
    mark_patch(tab, 2, lean: 4)
    lines += drawing_in(tab)
    tab.close()
    lines
  })

  expect seen[0] == seen[1] and seen[0].has("transform=translate(5504 1400)")
}

test "the comparison does see the design once she has stepped back" {
  set_time_limit(3m)
  (wall, worst) = each((sample_wall(), 0), (other_wall(), 17))
  tab = open_sample(wall: wall, marks: good_marks(18))
  pause_and_click(tab, "Step Back")
  expect drawing_in(tab).has("cx={wall.points[worst].x}")
}
