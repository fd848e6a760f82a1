import ./sample { marks_off_by, sample_wall }

fn score_with(error: fn(Int) -> (Int, Int)) -> Int {
  average_miss(sample_wall().points, marks_off_by(sample_wall(), error))
}

expect score_with(_ => (0, 0)) == 0
expect score_with(i => if i == 4 { (0, 189) } else { (0, 0) }) == 11

// Misses to opposite sides don't cancel out.
expect score_with(i => if i % 2 == 0 { (30, 40) } else { (-30, -40) }) == 50

test "a patch's average is of its own three misses, to the nearest millimeter" {
  (miss, average) = each((40, 13), (41, 14))
  marks = marks_off_by(sample_wall(), i => if i is 6 | 7 { (0, 0) } else { (miss, 0) })
  expect patch_miss(sample_wall().points, marks, 2) == average
}
