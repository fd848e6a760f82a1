import test_tabs
import ./learner { step_back_missing, step_back_with, words_in }

with test_tabs

test "a mark at three times the allowance isn't a stray, even once her level has gone up" {
  tab = step_back_missing([(8, 270)])
  if each(false, true) { tab.reload() }
  expect words_in(tab, ".level b, .stamp, .result b, .stray-count")
    == ["Ladder holder", "Passed", "1.5 cm", "No strays."]
  expect words_in(tab, ".brief")[0].ends_with("within 9.0 cm, with no mark over 27.0 cm off.")
  expect words_in(tab, ".logbook li p") == ["Wall 1 1.5 cm, passed"]
}

test "a millimeter more fails the wall" {
  tab = step_back_missing([(8, 271)])
  if each(false, true) { tab.reload() }
  expect words_in(tab, ".level b, .stamp, .result b") == ["Brush washer", "Not yet", "1.5 cm"]
  expect words_in(tab, ".stray-count") == ["One stray failed the wall, despite a good average."]
  expect words_in(tab, ".logbook li p") == ["Wall 1 1.5 cm, 1 stray"]
}

test "a miss is rounded to the millimeter before it's judged" {
  // These are 270.47 mm and 270.53 mm.
  (down, stamp) = each((16, "Passed"), (17, "Not yet"))
  tab = step_back_with(i => if i == 7 { (270, down) } else { (0, 0) })
  expect words_in(tab, ".stamp") == [stamp]
}

const top_level_misses = [(5, 120), (14, 120), (13, 110), (1, 91), (17, 90)]

test "at the top level, a mark over 9 cm off is a stray" {
  tab = step_back_missing(top_level_misses, level: 7)
  expect words_in(tab, ".stamp, .result b, .stray-count")
    == ["Not yet", "3.0 cm", "4 strays failed the wall, despite a good average."]
  expect words_in(tab, ".outcome")[0].starts_with("You stay at level 7.")
  expect words_in(tab, ".logbook li p") == ["Wall 1 3.0 cm, 4 strays"]
}

test "strays aren't blamed for a wall whose average fails too" {
  tab = step_back_with(i => if i < 2 { (300, 0) } else { (100, 0) })
  expect words_in(tab, ".stamp, .stray-count") == ["Not yet", "2 strays as well."]
}
