// A wall's result. It depends on nothing but places on the wall.
import ./geometry { Point }
import ./wall { PatchIndex, first_index_of, point_count, points_per_patch }

// The average distance from each mark to its own point, to the nearest millimeter.
pub fn average_miss(points: [Point], marks: [Point]) -> Int {
  require points.size == point_count and marks.size == point_count
  spec distances = range_list(0, point_count).sum(i => points[i].distance_to(marks[i]))
  claim -point_count < 2 * (result * point_count - distances) <= point_count

  var total = 0
  for i in 0..point_count { total += points[i].distance_to(marks[i]) }

  (total + point_count / 2).floor_div(point_count)
}

// The same for one patch's three marks.
pub fn patch_miss(points: [Point], marks: [Point], patch: PatchIndex) -> Int {
  require points.size == point_count and marks.size == point_count
  spec distances = points[3 * patch].distance_to(marks[3 * patch])
    + points[3 * patch + 1].distance_to(marks[3 * patch + 1])
    + points[3 * patch + 2].distance_to(marks[3 * patch + 2])
  claim -1 <= 3 * result - distances <= 1

  first = first_index_of(patch)
  var total = 0
  for i in 0..points_per_patch { total += points[first + i].distance_to(marks[first + i]) }

  (total + points_per_patch / 2).floor_div(points_per_patch)
}

// The index of the mark with the largest miss, or of the first of them.
pub fn worst_mark(points: [Point], marks: [Point]) -> Int {
  require points.size == point_count and marks.size == point_count
  claim 0 <= result < point_count
  spec largest = points[result].distance_to(marks[result])
  claim every i in 0..point_count { points[i].distance_to(marks[i]) <= largest }
  claim every i in 0..result { points[i].distance_to(marks[i]) < largest }

  var worst = 0
  for i in 1..point_count {
    if points[i].distance_to(marks[i]) > points[worst].distance_to(marks[worst]) { worst = i }
  }

  worst
}
