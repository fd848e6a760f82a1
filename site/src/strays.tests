import test_tabs { css }
import ./page_helpers {
  flagged_in, open_sample, pause_and_click, selected_in, step_back_missing, step_back_swapped,
  step_back_with, words_in,
}
import ./rules/sample { marks_missing, sample_wall }

with test_tabs

test "a mark at three times the allowance isn't a stray, even once her level has gone up" {
  tab = step_back_missing([(8, 270)])
  if each(false, true) { tab.reload() }
  expect words_in(tab, ".level b, .stamp, .result b, .stray-count")
    == ["Ladder holder", "Passed", "1.5 cm", "No strays."]
  expect words_in(tab, ".brief")[0].ends_with("within 9.0 cm, with no mark over 27.0 cm off.")
  expect words_in(tab, ".logbook li p") == ["Wall 1 1.5 cm, passed"]
}

test "a millimeter more fails the wall" {
  tab = step_back_missing([(8, 271)])
  if each(false, true) { tab.reload() }
  expect words_in(tab, ".level b, .stamp, .result b") == ["Brush washer", "Not yet", "1.5 cm"]
  expect words_in(tab, ".stray-count") == ["One stray failed the wall, despite a good average."]
  expect words_in(tab, ".logbook li p") == ["Wall 1 1.5 cm, 1 stray"]
}

test "a miss is rounded to the millimeter before it's judged" {
  // These are 270.47 mm and 270.53 mm.
  (down, stamp) = each((16, "Passed"), (17, "Not yet"))
  tab = step_back_with(i => if i == 7 { (270, down) } else { (0, 0) })
  expect words_in(tab, ".stamp") == [stamp]
}

const top_level_misses = [(5, 120), (14, 120), (13, 110), (1, 91), (17, 90)]

test "at the top level, a mark over 9 cm off is a stray" {
  tab = step_back_missing(top_level_misses, level: 7)
  expect words_in(tab, ".stamp, .result b, .stray-count")
    == ["Not yet", "3.0 cm", "4 strays failed the wall, despite a good average."]
  expect words_in(tab, ".outcome")[0].starts_with("You stay at level 7.")
  expect words_in(tab, ".logbook li p") == ["Wall 1 3.0 cm, 4 strays"]
}

test "strays aren't blamed for a wall whose average fails too" {
  tab = step_back_with(i => if i < 2 { (300, 0) } else { (100, 0) })
  expect words_in(tab, ".stamp, .stray-count") == ["Not yet", "2 strays as well."]
}

test "the worst three are listed, a tie goes to the lower mark, and all four are flagged" {
  tab = step_back_missing(top_level_misses, level: 7)
  expect words_in(tab, ".stray") == [
    "Mark 5 in patch B is 12.0 cm off.",
    "Mark 14 in patch E is 12.0 cm off.",
    "Mark 13 in patch E is 11.0 cm off.",
  ]
  expect flagged_in(tab) == "ABE" and tab.count(css(".wall .stray-ring")) == 4
}

test "a mark is listed, ringed and flagged only if it's over the limit" {
  (miss, listed) = each<(Int, List<Text>)>((270, []), (271, ["Mark 8 in patch C is 27.1 cm off."]))
  tab = step_back_missing([(8, miss)])
  expect words_in(tab, ".stray") == listed
  expect tab.count(css(".wall .stray-ring, .flag")) == 2 * listed.size
}

test "each figure rings a stray where it stands, and only while the answer shows" {
  tab = open_sample(marks: marks_missing(sample_wall(), [(8, 600), (16, 300)]))
  expect tab.count(css(".stray-ring, .flag")) == 0

  pause_and_click(tab, "Step Back")
  pause_and_click(tab, "Patch F has a stray")
  expect tab.attribute(css(".patch .stray-ring"), "transform") == "translate(4800 2600)"
  expect tab.count(css(`.wall .stray-ring[transform="translate(4800 2600)"]`)) == 1
  expect tab.count(css(`.wall .stray-ring[transform="translate(5600 1000)"]`)) == 1
  pause_and_click(tab, "Patch A")
  expect tab.count(css(".patch .stray-ring")) == 0

  pause_and_click(tab, "Retry this wall")
  expect tab.count(css(".stray-ring, .flag")) == 0
}

test "two marks that have changed places each name the other's point" {
  tab = step_back_with(i => match i {
    0 => (1000, 800)
    2 => (-1000, -800)
    else => (0, 0)
  })

  expect words_in(tab, ".stamp, .stray-count") == ["Not yet", "2 strays as well."]
  expect words_in(tab, ".stray") == [
    "Mark 1 in patch A is 128.1 cm off. It’s on point 3.",
    "Mark 3 in patch A is 128.1 cm off. It’s on point 1.",
  ]
}

const swapped_strays: List<Text> = [
  "Mark 2 in patch A is 64.0 cm off. It’s on point 3.",
  "Mark 3 in patch A is 64.0 cm off. It’s on point 2.",
]

test "two marks that have changed places fail the wall, but aren't called getting lost" {
  tab = step_back_swapped(0)
  expect words_in(tab, ".stamp, .result b, .logbook li")
    == ["Not yet", "7.1 cm", "Wall 1 7.1 cm, 2 strays No pattern"]
  expect words_in(tab, ".findings li:not(.muted)")
    == swapped_strays + ["No pattern. No drift, mix-up or empty stretch stands out on this wall."]
  expect tab.count(css(".shot.misplaced")) == 2 and tab.is_visible("Wrong point")
  expect tab.count(css(".shot")) == 18 and tab.count(css(".clearing")) == 0

  pause_and_click(tab, "Next wall")
  expect tab.has_text(css(".brief"), "A mixed wall")
}

test "beside two marks that have changed places, a drift is only a drift" {
  expect words_in(step_back_swapped(60), ".findings li:not(.muted)")
    == swapped_strays + ["You drift. Your marks tend to land to the right, by about 6.0 cm."]
}

test "a stray in the open that's on no other point is still getting lost" {
  expect words_in(step_back_missing([(3, 300)]), ".findings li:not(.muted)") == [
    "Mark 3 in patch A is 30.0 cm off.",
    "You got lost in empty stretches. Leaving out any drift or mix-up, you were 10.0 cm off in the open, and 0.0 cm off beside a scribble.",
  ]
}

test "Step Back selects the patch with the largest miss, stray or not, or the first of them" {
  (misses, level, patch) = each<(List<(Int, Int)>, Int, Text)>(
    ([], 1, "A"),
    ([(18, 1)], 1, "F"),
    ([(8, 270), (1, 200), (2, 200)], 1, "C"),
    (top_level_misses, 7, "B"),
  )
  tab = step_back_missing(misses, level: level)
  expect selected_in(tab) == patch
  tab.reload()
  expect selected_in(tab) == patch
}
