// Helpers that the page's tests share: to open it, to work on it, and to read it back.
import json
import test_tabs { BrowserTab, css, open_blank_tab, wait }
import ./rules/geometry { Point }
import ./rules/helpers { finish_wall }
import ./rules/practice { Practice }
import ./rules/sample { marks_missing, marks_off_by, sample_wall }
import ./rules/wall { Wall }

// Opens the page with this text as its save.
pub fn open_saved(text: Str) -> BrowserTab {
  tab = open_blank_tab()
  tab.store(:local, "practice", text)
  tab.visit("/")
  tab
}

data SampleSave is json.Json { wall: Wall, level: Int, wall_level: Int, marks: List<Point> }

// Opens the page at a wall whose points are known.
pub fn open_sample(
  wall: Wall = sample_wall(),
  level: Int = 1,
  marks: List<Point> = [],
) -> BrowserTab {
  open_saved(json.encode(SampleSave { wall, level, wall_level: level, marks }))
}

// Opens the page after a wall for each of `leans`, whose marks were all that far to the right.
pub fn open_after(leans: [Int]) -> BrowserTab {
  var practice = Practice(1)
  for lean in leans {
    practice.apply(:next_wall(lean))
    finish_wall(edit practice, lean)
  }

  open_saved(json.encode(practice))
}

// Steps back from the sample wall, with each mark off by what `error` gives for its index.
pub fn step_back_with(error: fn(Int) -> (Int, Int), level: Int = 1) -> BrowserTab {
  tab = open_sample(level: level, marks: marks_off_by(sample_wall(), error))
  pause_and_click(tab, "Step Back")
  tab
}

// The same, with exact marks apart from `misses`, which are as `marks_missing` takes them.
pub fn step_back_missing(misses: [(Int, Int)], level: Int = 1) -> BrowserTab {
  tab = open_sample(level: level, marks: marks_missing(sample_wall(), misses))
  pause_and_click(tab, "Step Back")
  tab
}

// Marks 2 and 3 are on each other's points, and point 3 is in the open. The rest are `lean` off.
pub fn step_back_swapped(lean: Int) -> BrowserTab {
  step_back_with(i => match i {
    1 => (500, 400)
    2 => (-500, -400)
    else => (lean, 0)
  })
}

// Retries the sample wall, and places all 18 marks, which are exact apart from `misses`.
pub fn retry_missing(misses: [(Int, Int)]) -> BrowserTab {
  tab = step_back_with(_ => (150, 0))
  pause_and_click(tab, "Retry this wall")
  click_marks(tab, marks_missing(sample_wall(), misses))
  tab
}

// Opens the same practice in a window of this size. Text and buttons are larger on a touch screen.
pub fn on_screen(first: BrowserTab, width: Int, height: Int, is_touch: Bool = true) -> BrowserTab {
  first.close()
  tab = open_blank_tab()
  if is_touch { tab.add_touch_screen() }
  tab.resize(width, height)
  tab.set_frame_rate(20)
  tab.visit("/")
  tab
}

// No time passes between a test's steps, so a plain click can be the second half of a double click.
pub fn pause_and_click(tab: BrowserTab, target: Str) {
  wait(1100ms)
  tab.click(target)
}

// Places are in millimeters on the wall.
pub fn press_at(tab: BrowserTab, x: Int, y: Int) {
  tab.point_at(css(".patch"), F64(x), F64(y))
  tab.pointer_down()
}

pub fn click_at(tab: BrowserTab, x: Int, y: Int) {
  press_at(tab, x, y)
  tab.pointer_up()
}

pub fn drag_down(tab: BrowserTab, x: Int, y: Int, distance: Int) {
  drag_to(tab, Point { x, y }, Point { x, y: y + distance })
}

pub fn drag_to(tab: BrowserTab, from: Point, to: Point) {
  press_at(tab, from.x, from.y)
  tab.point_at(css(".patch"), F64(to.x), F64(to.y))
  tab.pointer_up()
}

// Clicks a wall's marks in order, from the one at `from`, and presses Next patch between patches.
pub fn click_marks(tab: BrowserTab, marks: [Point], from: Int = 0) {
  for i in from..marks.size {
    if i > 0 and i % 3 == 0 { pause_and_click(tab, "Next patch") }
    click_at(tab, marks[i].x, marks[i].y)
  }
}

// Marks a patch of the sample wall, with each mark `lean` to the right of its point.
pub fn mark_patch(tab: BrowserTab, patch: Int, lean: Int = 0) {
  for point in sample_wall().points[3 * patch..3 * patch + 3] {
    click_at(tab, point.x + lean, point.y)
  }
}

pub fn saved_in(tab: BrowserTab) -> Practice {
  json.decode<Practice>(tab.stored(:local, "practice") else panic("nothing is saved"))
}

// The texts of the matching elements, with ordinary spaces.
pub fn words_in(tab: BrowserTab, selector: Str) -> List<Text> {
  tab.texts(css(selector)).map(text => text.replace("\u{a0}", " "))
}

pub fn verdict_in(tab: BrowserTab) -> List<Text> {
  words_in(tab, ".stamp, .result b, .change, .stray-count")
}

// The letters of the patches whose tabs match `state`, such as ":has(.flag)".
fn tabs_that(tab: BrowserTab, state: Str) -> Text {
  words_in(tab, ".heading [role=tab]{state}").join("").replace("Patch ", "")
}

pub fn flagged_in(tab: BrowserTab) -> Text { tabs_that(tab, ":has(.flag)") }

pub fn selected_in(tab: BrowserTab) -> Text { tabs_that(tab, "[aria-selected=true]") }

const answer = ".stamp, .stray-ring, .flag, .report, .true-line, .true-point, .marked-line, .miss"

// Whether the answer is hidden, the lift is at this patch, and she has this many marks.
pub fn is_at_work(tab: BrowserTab, patch: Str, marks: Int) -> Bool {
  tab.count(css(answer)) == 0
    and selected_in(tab) == patch
    and words_in(tab, ".progress")[0].starts_with("{marks} of 18")
}

// Where the close-up draws the mark with this number.
pub fn place_of(tab: BrowserTab, number: Int) -> Text? {
  tab.attribute(css(".patch .mark", text: "{number}"), "transform")
}
