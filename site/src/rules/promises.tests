import ./builder { build_wall }
import ./sample { sample_wall }

test "a wall doesn't pass for a drill that it wasn't built for" {
  drills: List<Weakness?> = [none, :drift(:right), :drift(:down), :twins, :gaps]
  built_for = each(drills)
  wall = build_wall(1, :fox, 1, built_for)
  for label in drills {
    expect is_as_promised(wall, label) == (label is none or label == built_for)
  }
}

test "a twins drill doesn't pass if one patch has none" {
  var wall = build_wall(1, :fox, 1, :twins)
  first = 3 * each(0..6)
  points = copy wall.points[first..first + 3]
  wall.scribbles.retain(scribble => points.all(point => scribble.distance_to(point) > 125))
  expect is_as_promised(wall, none) and not is_as_promised(wall, :twins)
}

test "a drill for empty stretches needs nine points in the open" {
  var wall = sample_wall()
  wall.scribbles.truncate(wall.scribbles.size - 5)
  expect not is_as_promised(wall, :gaps)
  wall.scribbles.pop()
  expect is_as_promised(wall, :gaps)
}

test "no wall passes without both a twin and an empty stretch" {
  var without_twins = sample_wall(), without_gaps = sample_wall()
  without_twins.scribbles.retain(scribble => scribble.glyph is not :spiral | :zigzag)
  for i in [2, 8, 14] { without_gaps.points[i] = without_gaps.points[i - 1] }

  expect is_as_promised(sample_wall(), none)
  expect not is_as_promised(without_twins, none) and not is_as_promised(without_gaps, none)
}
