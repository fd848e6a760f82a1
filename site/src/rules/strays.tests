import ./sample { sample_wall }

test "a mark is on another point if it's within the allowance, and the point is in its patch" {
  points = sample_wall().points
  expect point_taken_for(points, 7, Point { x: 5590, y: 1400 }, 1) == 8
  expect point_taken_for(points, 7, Point { x: 5591, y: 1400 }, 1) is none
  expect point_taken_for(points, 7, Point { x: 5590, y: 1400 }, 2) is none
  expect point_taken_for(points, 6, points[5], 1) is none
  expect point_taken_for(points, 8, points[9], 1) is none
}
