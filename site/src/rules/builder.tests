import ./levels { is_within_allowance }
import ./score { average_miss }

test "every point is well within reach, and no scribbles overlap" (
  seed: u32,
  design: Design,
  level: Level,
  drill: Weakness?,
) {
  wall = build_wall(seed, design, level, drill)
  for i, point in wall.points { expect wall.patches[i / 3].has(point, margin: 140) }

  expect wall.scribbles.size >= 50
  for i, scribble in wall.scribbles {
    expect wall.scribbles[..i].all(other => other.distance_to(scribble.center) >= scribble.radius)
  }
}

expect build_wall(1, :fox, 1, none) == build_wall(1, :fox, 1, none)
expect build_wall(1, :fox, 1, none).scribbles != build_wall(2, :fox, 1, none).scribbles

test "a wall is sparser, and has fewer colors, at a higher level" (
  seed: u32,
  design: Design,
  drill: Weakness?,
) {
  walls = [1, 4, 7].map(level => build_wall(seed, design, level, drill))
  expect walls.map(wall => Set.of(wall.scribbles.map(scribble => scribble.can)).size) == [3, 2, 1]
  expect walls[0].scribbles.size > walls[1].scribbles.size > walls[2].scribbles.size
}

// Her result on `wall` if she marks each close-up just where the answer was in the `revealed`
// one's.
fn miss_from_memory(revealed: Wall, wall: Wall) -> Int {
  marks = List.filled_by(18, i => Point {
    x: wall.patches[i / 3].left + revealed.points[i].x - revealed.patches[i / 3].left,
    y: wall.patches[i / 3].top + revealed.points[i].y - revealed.patches[i / 3].top,
  })

  average_miss(wall.points, marks)
}

test "one goldfish's answer doesn't pass the next" {
  (revealed, wall) = (build_wall(1, :goldfish, 1, none), build_wall(6, :goldfish, 1, none))
  expect revealed.motif == wall.motif
  expect not is_within_allowance(miss_from_memory(revealed, wall), 1)
}

test "a remembered answer seldom passes when its design comes round again, facing the same way" {
  motif = Motif { design: each(Design.all), is_mirrored: each(false, true) }
  walls = List
    .filled_by(200, seed => build_wall(seed, motif.design, 1, none))
    .filter(wall => wall.motif == motif)
  var misses = List<Int>()
  for i, wall in walls {
    for revealed in walls[..i] { misses.push(miss_from_memory(revealed, wall)) }
  }

  expect 10 * misses.count(miss => is_within_allowance(miss, 1)) < misses.size
  expect 100 * misses.count(miss => is_within_allowance(miss, 3)) < misses.size
}
