import json

// Marks the whole wall, with each mark this far to the right of its point, and steps back.
fn Practice.finish(edit self, lean: Int) {
  for i, point in copy @wall.points {
    @apply(:go_to(i / 3))
    @apply(:mark(i, Point { x: point.x + lean, y: point.y }))
  }

  @apply(:step_back)
}

test "a first try passes at the tolerance, and not a millimeter over" {
  var close = Practice(1), wide = Practice(1)
  close.finish(90)
  wide.finish(91)
  expect (close.level, wide.level) == (2, 1)

  close.apply(:step_back)
  expect close.level == 2 and close.logbook.size == 1 and close.stage == :first_look
}

test "a perfect retry changes neither the level nor the next drill" {
  var practice = Practice(1)
  practice.finish(120)
  practice.apply(:retry)
  practice.finish(0)
  expect practice.stage == :later_look and practice.level == 1

  practice.apply(:next_wall(7))
  expect practice.drill == :drift(:right) and practice.stage == :first_try
  expect practice.wall == build_wall(7, :wren, 1, :drift(:right))
}

test "nothing can be skipped, and no mark made out of reach" {
  var practice = Practice(1)
  practice.apply(each(Step.step_back, Step.retry, Step.next_wall(2), Step.undo, Step.go_to(1)))
  practice.apply(:mark(1, practice.wall.points[1]))
  practice.apply(:mark(0, practice.wall.points[9]))
  expect practice == Practice(1)
}

test "a long career stops at the top level, and keeps the latest walls" {
  var practice = Practice(1)
  for seed in 0..30 {
    practice.finish(0)
    practice.apply(:next_wall(seed))
  }

  expect practice.level == 7 and practice.wall == build_wall(29, :whale, 7, none)
  expect practice.logbook.map(entry => entry.number) == List.filled_by(24, i => i + 7)
  expect json.try_decode<Practice>(json.encode(practice)) == practice
}

test "she's given every design before one comes round again" {
  var practice = Practice(1), designs = List<Design>()
  for _ in 0..7 {
    designs.push(practice.wall.motif.design)
    practice.finish(0)
    practice.apply(:next_wall(1))
  }

  expect designs == [:whale, :wren, :fox, :goldfish, :snail, :moth, :whale]
}
