import ./helpers { mark_wall }

test "a close-up has its own patch's marks, and no answer" {
  var practice = Practice(1)
  points = copy practice.wall.points
  mark_wall(edit practice, points[..5])

  seen = close_up_of(practice)
  expect seen.first_index == 3 and seen.marks == points[3..5] and seen.answer is none
  expect 5 < seen.scribbles.size < practice.wall.scribbles.size / 3
}
