import ./sample { sample_wall }

fn drill_after(walls: List<List<Weakness>>) -> Weakness? {
  wall = sample_wall()
  next_drill(walls.map(weaknesses => Entry {
    number: 1,
    level: 1,
    motif: wall.motif,
    marks: wall.points,
    average_miss: 0,
    weaknesses,
  }))
}

test "the costliest weakness is drilled, unless another is more of a habit" {
  expect drill_after([]) is none
  expect drill_after([[:twins, :gaps]]) == :twins
  expect drill_after([[:gaps], [:twins, :gaps]]) == :gaps
}

test "a drift is drilled in its latest direction" {
  expect drill_after([[:drift(:left)], [:twins, :drift(:up_left)]]) == :drift(:up_left)
}

test "one clean wall clears a slip, and it takes two to clear a habit" {
  expect drill_after([[:gaps], []]) is none
  expect drill_after([[:gaps], [:gaps], []]) == :gaps
  expect drill_after([[:gaps], [:gaps], [], []]) is none
}

test "only the last four walls count" {
  expect drill_after([[:gaps], [], [], [:twins, :gaps]]) == :gaps
  expect drill_after([[:gaps], [], [], [], [:twins, :gaps]]) == :twins
}
