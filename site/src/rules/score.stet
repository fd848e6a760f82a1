// A wall's result. It depends on nothing but places on the wall.
import ./geometry { Point }
import ./wall { point_count }

// The average distance from each mark to its own point, to the nearest millimeter.
pub fn average_miss(points: [Point], marks: [Point]) -> Int {
  require points.size == point_count and marks.size == point_count
  spec distances = range_list(0, point_count).sum(i => points[i].distance_to(marks[i]))
  claim -point_count < 2 * (result * point_count - distances) <= point_count

  var total = 0
  for i in 0..point_count { total += points[i].distance_to(marks[i]) }

  (total + point_count / 2).floor_div(point_count)
}

// The index of the mark with the largest miss, or of the first of them.
pub fn worst_mark(points: [Point], marks: [Point]) -> Int {
  require points.size == point_count and marks.size == point_count
  claim 0 <= result < point_count
  spec largest = points[result].distance_to(marks[result])
  claim every i in 0..point_count { points[i].distance_to(marks[i]) <= largest }
  claim every i in 0..result { points[i].distance_to(marks[i]) < largest }

  var worst = 0
  for i in 1..point_count {
    if points[i].distance_to(marks[i]) > points[worst].distance_to(marks[worst]) { worst = i }
  }

  worst
}
