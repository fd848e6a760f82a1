// The marks that are so far off that they spoil a wall, however good its average is.
import ./geometry { Point }
import ./levels { Level, is_within_allowance, standard_at, stray_limit }
import ./wall { first_index_of, patch_of, point_count, points_per_patch }

// `miss` is in millimeters.
pub data Stray { key index: Int, miss: Int }

// This doesn't call `stray_limit`, so that it can't share a mistake.
pub spec fn is_stray(point: Point, mark: Point, level: Level) -> Bool {
  point.distance_to(mark) > 3 * standard_at(level).allowance
}

// A stray that found the spot of another point of its patch.
pub spec fn is_on_other_point(points: [Point], index: Int, mark: Point, level: Level) -> Bool {
  is_stray(points[index], mark, level) and any other in 0..point_count {
    other / points_per_patch == index / points_per_patch
      and points[other].distance_to(mark) <= standard_at(level).allowance
  }
}

// They're in the order of their marks.
pub fn find_strays(points: [Point], marks: [Point], level: Level) -> List<Stray> {
  require points.size == point_count and marks.size == point_count
  claim result.map(stray => stray.index)
    == range_list(0, point_count).filter(i => is_stray(points[i], marks[i], level))
  claim result.is_empty() == every i, mark in marks { not is_stray(points[i], mark, level) }
  claim every stray in result {
    stray.miss == points[stray.index].distance_to(marks[stray.index])
  }

  var strays = List<Stray>()
  for index in 0..point_count {
    miss = points[index].distance_to(marks[index])
    if miss > stray_limit(level) { strays.push(Stray { index, miss }) }
  }

  strays
}

// The worst is first. The sort is stable, so a tie goes to the lower mark.
pub fn worst_three(strays: [Stray]) -> List<Stray> {
  strays.sorted_by(stray => -stray.miss)[..min(3, strays.size)]
}

// She found the right spot for another mark, so this one says nothing about her weaknesses.
pub fn is_misplaced(points: [Point], index: Int, mark: Point, level: Level) -> Bool {
  require points.size == point_count and 0 <= index < point_count
  claim result == is_on_other_point(points, index, mark, level)

  points[index].distance_to(mark) > stray_limit(level)
    and point_taken_for(points, index, mark, level) is not none
}

// The nearest other point of its patch, if the mark at `index` is within the allowance of one.
pub fn point_taken_for(points: [Point], index: Int, mark: Point, level: Level) -> Int? {
  first = first_index_of(patch_of(index))
  List
    .filled_by(points_per_patch, i => first + i)
    .filter(other => other != index and is_within_allowance(points[other].distance_to(mark), level))
    .min_by(other => points[other].distance_to(mark))
}
