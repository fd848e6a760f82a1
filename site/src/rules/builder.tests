test "every point is well within reach, and no scribbles overlap" (
  seed: u32,
  design: Design,
  level: Level,
  drill: Weakness?,
) {
  wall = build_wall(seed, design, level, drill)
  for i, point in wall.points { expect wall.patches[i / 3].has(point, margin: 140) }

  expect wall.scribbles.size >= 50
  for i, scribble in wall.scribbles {
    expect wall.scribbles[..i].all(other => other.distance_to(scribble.center) >= scribble.radius)
  }
}

expect build_wall(1, :fox, 1, none) == build_wall(1, :fox, 1, none)
expect build_wall(1, :fox, 1, none).scribbles != build_wall(2, :fox, 1, none).scribbles
