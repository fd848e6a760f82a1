// Looks for a pattern in a finished wall's misses. Lengths are in millimeters.
import ./geometry { Direction, Offset, Point }
import ./glyphs { Glyph }
import ./wall { Scribble, Wall, empty_distance, point_count, points_per_patch }

// A mark was measured from a twin if it's this close to where the twin would have put it.
const twin_slack = 130

// Below these, a pattern isn't worth a wall of practice.
const least_drift = 25
const least_lost_miss = 80

// Neither a drift nor her usual miss can be told from fewer marks than this.
const least_witnesses = 6

pub type Weakness = drift(Direction) | twins | gaps

pub type Finding =
  | drift(lean: Offset)
  | twins(count: Int, example: Glyph)
  | gaps(empty_miss: Int, usual_miss: Int)

pub table weakness_of(finding: Finding) -> Weakness {
  :drift(lean) => :drift(lean.direction())
  :twins(_, _) => :twins
  :gaps(_, _)  => :gaps
}

// The scribble beside a point, and the look-alike that was taken for it.
pub data MixUp { meant: Scribble, used: Scribble }

// How much of a miss the mix-up doesn't account for.
fn MixUp.rest_of(self, miss: Offset) -> Int {
  miss.minus(@meant.center.offset_to(@used.center)).length()
}

pub type Cause = mixed_up(MixUp) | in_gap | plain

pub data Miss { offset: Offset, cause: Cause }

// There's a miss for each point. The finding that cost the most distance is first.
pub data Review { misses: List<Miss>, findings: List<Finding> }

pub fn review_marks(wall: Wall, marks: [Point]) -> Review {
  require marks.size == wall.points.size

  // Each miss is the way from a point to its own mark, and is in the open just if that point is.
  claim result.misses.size == marks.size
  claim every i, miss in result.misses { is_miss_of(miss, wall, wall.points[i], marks[i]) }

  // She's only said to have used a look-alike that she could see from the lift.
  claim every i, miss in result.misses {
    if miss.cause is :mixed_up(mix_up) { could_happen(mix_up, wall, i) }
  }

  // She's only called lost if a mark in the open really was 8 cm off, and as far off as she's told.
  claim every finding in result.findings { is_fair_about_gaps(finding, result.misses) }

  var misses = List.filled_by(marks.size, i => miss_of(wall, i, marks[i]))
  var costed = List<(Finding, Int)>()

  drift = find_drift(misses)
  if drift is some(lean) {
    // A drift can carry a mark to a twin by chance.
    for edit miss in misses {
      if miss.cause is :mixed_up(_) and miss.offset.minus(lean).length() <= twin_slack {
        miss.cause = :plain
      }
    }

    costed.push((:drift(lean), lean.length() * misses.count(miss => agrees(miss.offset, lean))))
  }

  if find_twins(misses) is some(found) { costed.push(found) }
  if find_gaps(misses, drift else Offset {}) is some(found) { costed.push(found) }

  costed.sort_by(found => -found.1)
  Review { misses, findings: costed.map(found => found.0) }
}

spec fn is_miss_of(miss: Miss, wall: Wall, point: Point, mark: Point) -> Bool {
  miss.offset == point.offset_to(mark) and (miss.cause is :in_gap) == wall.is_empty_at(point)
}

spec fn could_happen(mix_up: MixUp, wall: Wall, index: Int) -> Bool {
  (meant, used) = (mix_up.meant, mix_up.used)
  0 <= index < point_count
    and wall.scribbles.has(meant)
    and wall.scribbles.has(used)
    and used != meant
    and used.glyph == meant.glyph
    and meant.distance_to(wall.points[index]) < empty_distance
    and wall.patches[index / points_per_patch].has(used.center, margin: -used.radius)
}

spec fn is_fair_about_gaps(finding: Finding, misses: [Miss]) -> Bool {
  :gaps(told, _) = finding else return true
  told >= 80 and misses.any(miss => miss.cause is :in_gap and miss.offset.length() >= told)
}

fn miss_of(wall: Wall, index: Int, mark: Point) -> Miss {
  require 0 <= index < point_count
  claim is_miss_of(result, wall, wall.points[index], mark)
  claim if result.cause is :mixed_up(mix_up) { could_happen(mix_up, wall, index) }

  point = wall.points[index]
  offset = point.offset_to(mark)
  if wall.is_empty_at(point) { return Miss { offset, cause: :in_gap } }

  closest = possible_mix_ups(wall, index).min_by(mix_up => mix_up.rest_of(offset))
  if closest is some(mix_up) and mix_up.rest_of(offset) <= twin_slack {
    return Miss { offset, cause: :mixed_up(mix_up) }
  }

  Miss { offset, cause: :plain }
}

// Each scribble beside a point, with each of its look-alikes that reaches into the patch.
fn possible_mix_ups(wall: Wall, index: Int) -> List<MixUp> {
  require 0 <= index < point_count
  claim every mix_up in result { could_happen(mix_up, wall, index) }

  (point, patch) = (wall.points[index], wall.patches[index / points_per_patch])
  var mix_ups = List<MixUp>()
  for meant in wall.scribbles {
    if meant.distance_to(point) >= empty_distance { continue }
    for used in wall.scribbles {
      if used.glyph == meant.glyph
          and used != meant
          and patch.has(used.center, margin: -used.radius) {
        mix_ups.push(MixUp { meant, used })
      }
    }
  }

  mix_ups
}

// This goes by the marks that have no other excuse, and by their median, so that a few wild ones
// can neither fake a drift nor hide one.
fn find_drift(misses: [Miss]) -> Offset? {
  offsets = misses.filter(miss => miss.cause is :plain).map(miss => miss.offset)
  if offsets.size < least_witnesses { return none }

  lean = Offset { x: median(offsets.map(it => it.x)), y: median(offsets.map(it => it.y)) }
  agreeing = offsets.count(offset => agrees(offset, lean))
  if lean.length() >= least_drift and 3 * agreeing >= 2 * offsets.size { lean } else { none }
}

// Whether two offsets point within 60 degrees of each other.
fn agrees(a: Offset, b: Offset) -> Bool { 2 * (a.x * b.x + a.y * b.y) > a.length() * b.length() }

// This and the next return a finding, with the distance that it cost.
fn find_twins(misses: [Miss]) -> (Finding, Int)? {
  mixed = misses.filter(miss => miss.cause is :mixed_up(_))
  :mixed_up(first) = (try mixed.first()).cause else return none
  (:twins(mixed.size, first.meant.glyph), mixed.sum(miss => miss.offset.length()))
}

fn find_gaps(misses: [Miss], drift: Offset) -> (Finding, Int)? {
  // Getting lost is never overlooked in a hand that's steady elsewhere, whichever twins it took.
  spec is_lost_in_the_open = every miss in misses {
    match miss.cause {
      :in_gap => miss.offset.length() >= 200 and miss.offset.minus(drift).length() >= 200
      :plain => miss.offset.minus(drift).length() <= 100
      :mixed_up(mix_up) => mix_up.rest_of(miss.offset) <= 100
    }
  }

  spec has_both_kinds =
    misses.any(miss => miss.cause is :in_gap) and misses.any(miss => miss.cause is not :in_gap)
  claim if has_both_kinds and is_lost_in_the_open { result is some((:gaps(_, _), _)) }
  claim if result is some((finding, _)) { is_fair_about_gaps(finding, misses) }

  in_gaps = lengths_without(drift, misses, :in_gap)
  usual = usual_lengths(misses, drift)

  prove if is_lost_in_the_open { in_gaps.all(it => it >= 200) and usual.all(it => it <= 100) }
  proof mean_keeps_bound(usual, 100)
  proof mean_keeps_bound(in_gaps, 200)  // So one mean is at least twice the other.

  empty_miss = try mean(in_gaps)
  usual_miss = try mean(usual)
  if empty_miss < max(least_lost_miss, 2 * usual_miss) { return none }

  proof mean_keeps_bound(in_gaps, empty_miss - 1)  // So some miss is as long as their mean.
  prove in_gaps.any(it => it >= empty_miss)
  (:gaps(empty_miss, usual_miss), (empty_miss - usual_miss) * in_gaps.size)
}

// How far off she was beside the scribbles. On a twins drill, mix-ups can leave few other marks or
// none. Then they count too, each by its distance from where the twin would have put it.
fn usual_lengths(misses: [Miss], drift: Offset) -> List<Int> {
  claim if misses.any(miss => miss.cause is not :in_gap) { not result.is_empty() }

  var lengths = lengths_without(drift, misses, :plain)
  if lengths.size >= least_witnesses { return lengths }

  for miss in misses {
    if miss.cause is :mixed_up(mix_up) { lengths.push(mix_up.rest_of(miss.offset)) }
  }

  lengths
}

fn lengths_without(drift: Offset, misses: [Miss], cause: Cause) -> List<Int> {
  misses.filter(miss => miss.cause == cause).map(miss => length_without(drift, miss.offset))
}

// A drift can excuse a miss, but a mark that didn't drift is no worse for that.
fn length_without(drift: Offset, miss: Offset) -> Int {
  min(miss.length(), miss.minus(drift).length())
}

fn mean(lengths: [Int]) -> Int? { (lengths.sum() + lengths.size / 2).checked_div(lengths.size) }

proof fn mean_keeps_bound(lengths: [Int], bound: Size) {
  claim if mean(lengths) returns some(value) and lengths.all(it => it >= bound) { value >= bound }
  claim if mean(lengths) returns some(value) and lengths.all(it => it <= bound) { value <= bound }
}

fn median(numbers: [Int]) -> Int {
  require numbers.size > 0

  sorted = numbers.sorted()
  (sorted[(sorted.size - 1) / 2] + sorted[sorted.size / 2]) / 2
}
