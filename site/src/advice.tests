import test_tabs { BrowserTab, css }
import ./learner { step_back_with, words_in }

with test_tabs

fn step_back_with_every_habit() -> BrowserTab {
  step_back_with(i => match i {
    0 | 3 => (600, 0)
    2 | 8 | 14 => (-40, -120)
    else => (-40, 30)
  })
}

test "the report names each habit, with its evidence" {
  expect words_in(step_back_with_every_habit(), ".findings li:not(.muted)") == [
    "You confused similar scribbles. 2 marks were measured from a look-alike, starting with the wrong spiral.",
    "You drift. Your marks tend to land low and to the left, by about 5.0 cm.",
    "You got lost in empty stretches. Leaving out any drift, you were 15.0 cm off in the open, and 0.0 cm off beside a scribble.",
  ]
}

test "the target plots each miss to scale, with the wild ones on its rim" {
  tab = step_back_with_every_habit()
  expect tab.is_visible("20 cm or more")
  expect tab.count(css(`circle.tolerance[r="45"]`)) == 1
  expect tab.count(css(`.shot.beside[cx="-20"][cy="15"]`)) == 13
  expect tab.count(css(`.shot.in-gap[cx="-20"][cy="-60"]`)) == 3
  expect tab.count(css(`.shot.mixed-up[cx="100"][cy="0"]`)) == 2
}

test "exact marks show no pattern" {
  expect words_in(step_back_with(_ => (0, 0)), ".findings b") == ["No pattern."]
}
