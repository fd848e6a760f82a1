expect Point { x: 100, y: 100 }.distance_to(Point { x: 130, y: 60 }) == 50
expect Offset { x: 1, y: 1 }.length() == 1
expect Offset { x: 2, y: -2 }.length() == 3

expect Point { x: 10, y: 10 }.moved(Offset { x: -10, y: 5 }) == Point { x: 0, y: 15 }
expect Point { x: 10, y: 10 }.moved(Offset { x: -11 }) is none

expect Offset { x: 50, y: -10 }.direction() == :right
expect Offset { x: -40, y: 45 }.direction() == :down_left
expect Offset { x: 3, y: -60 }.direction() == :up

test "a step in a direction has that direction" {
  way = each(Direction.all)
  expect way.times(200).direction() == way
}

test "a pointer gives the same point in a picture of any size" {
  patch = Patch { left: 1000, top: 500 }
  size = each(320, 524, 2000)
  expect patch.point_at(size / 4, size / 2, size) == Point { x: 1400, y: 1300 }
  expect patch.point_at(size, 0, size) == Point { x: 2600, y: 500 }
  expect patch.point_at(size + 1, 0, size) is none
  expect patch.point_at(0, -1, size) is none
}

expect Patch { left: 0, top: 0 }.point_at(0, 0, 0) is none
