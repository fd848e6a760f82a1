import test_tabs { BrowserTab, css, role }
import ./page_helpers { open_sample, pause_and_click, step_back_with, words_in }

with test_tabs

fn step_back_with_every_habit() -> BrowserTab {
  step_back_with(i => match i {
    0 | 3 => (600, 0)
    2 | 8 | 14 => (-40, -120)
    else => (-40, 30)
  })
}

test "the report names each habit, with its evidence" {
  expect words_in(step_back_with_every_habit(), ".findings li:not(.muted)") == [
    "Mark 1 in patch A is 60.0 cm off.",
    "Mark 4 in patch B is 60.0 cm off.",
    "You confused similar scribbles. 2 marks were measured from a look-alike, starting with the wrong spiral.",
    "You drift. Your marks tend to land low and to the left, by about 5.0 cm.",
    "You got lost in empty stretches. Leaving out any drift or mix-up, you were 12.6 cm off in the open, and 0.0 cm off beside a scribble.",
  ]
}

test "the target plots each miss to scale, with the wild ones on its rim" {
  tab = step_back_with_every_habit()
  expect tab.is_visible("20 cm or more")
  expect tab.count(css(`circle.allowance[r="45"]`)) == 1
  expect tab.count(css(`.shot.beside[cx="-20"][cy="15"]`)) == 13
  expect tab.count(css(`.shot.in-gap[cx="-20"][cy="-60"]`)) == 3
  expect tab.count(css(`.shot.mixed-up[cx="100"][cy="0"]`)) == 2
}

test "the target's rim is the nearest that holds four misses in five" {
  (count, miss, rim) = each((4, 100, 10), (3, 101, 10), (4, 101, 20), (4, 200, 20), (4, 201, 40))
  tab = step_back_with(i => if i < count { (miss, 0) } else { (0, 0) })
  expect words_in(tab, ".findings svg text") == ["{rim} cm or more"]
  expect words_in(tab, ".findings figcaption span")
    == ["By a scribble", "In the open", "Wrong twin", "Allowance"]
}

test "exact marks show no pattern" {
  expect words_in(step_back_with(_ => (0, 0)), ".findings b") == ["No pattern."]
}

test "the tip is for the costliest habit, and so is the next wall" {
  tab = step_back_with_every_habit()
  expect words_in(tab, ".manual-page h2") == ["Know a scribble by its neighbor"]
  expect words_in(tab, ".up-next")
    == ["Up next. A drill for similar scribbles, with twins in every patch."]

  pause_and_click(tab, "Next wall")
  expect words_in(tab, ".brief") == [
    "A drill for similar scribbles, with twins in every patch. To pass, average within 9.0 cm, with no mark over 27.0 cm off.",
  ]
}

test "a drift's tip is drawn and worded for its own direction" {
  tab = step_back_with(_ => (0, -50))
  expect tab.has_text(css(".advice"), "A hand that lands high does it every time")
  expect tab.attribute(css(".plate .cross"), "transform") == "translate(0 -22)"

  pause_and_click(tab, "Next wall")
  expect words_in(tab, ".brief") == [
    "A drill for marks that land high, with points set halfway between two scribbles. To pass, average within 7.0 cm, with no mark over 21.0 cm off.",
  ]
}

test "getting lost in the open has its own tip" {
  tab = step_back_with(i => if i % 6 == 2 { (-200, 0) } else { (0, 0) })
  pause_and_click(tab, "Your tip and next wall")
  expect tab.is_focused(css("#report"))
  expect words_in(tab, ".manual-page h2") == ["String a line across the gap"]
}

test "the manual opens at this wall's tip, and has the others too" {
  tab = step_back_with(_ => (50, 0))
  pause_and_click(tab, "Next wall")
  pause_and_click(tab, "Manual")
  expect tab.has_text(css("dialog .advice"), "A hand that lands to the right")
  pause_and_click(tab, "Basics")
  expect words_in(tab, "dialog h2") == ["Fix every point from two scribbles"]
  tab.press("escape")
  expect tab.count(css("dialog")) == 0
}

test "on a mixed wall, the manual opens at the basics, and its drift is to the right" {
  tab = step_back_with(_ => (0, 0))
  pause_and_click(tab, "Next wall")
  expect tab.is_visible("Wall 2: the wren") and tab.has_text(css(".brief"), "A mixed wall")
  pause_and_click(tab, "Manual")
  expect words_in(tab, "dialog h2") == ["Fix every point from two scribbles"]
  pause_and_click(tab, role(:tab, "Drift"))
  expect tab.has_text(css("dialog .advice"), "A hand that lands to the right does")
}

test "the manual has a page on strays and touching up, and lists the key" {
  tab = step_back_with(_ => (0, 0))
  for button in ["Manual", "Strays"] { pause_and_click(tab, button) }
  expect words_in(tab, "dialog h2") == ["Find the stray, and touch it up"]
  expect tab.count(css("dialog .plate svg")) == 2 and tab.count(css("dialog .ring")) == 1
  expect words_in(tab, "dialog dt").last() == "Touch up the selected patch"
  expect words_in(tab, "dialog dd").last() == "T"

  tab.press("t")
  expect words_in(tab, ".stamp") == ["Passed"]
}

test "the manual's keys say what Undo does" {
  tab = open_sample()
  pause_and_click(tab, "Manual")
  expect tab.is_visible("Undo your latest placing, move or Step Back")
}
