// Looks for a pattern in a finished wall's misses. Lengths are in millimeters.
import ./geometry { Direction, Offset, Point }
import ./glyphs { Glyph }
import ./levels { Level }
import ./strays { is_misplaced, is_on_other_point }
import ./wall { Scribble, Wall, empty_distance, patch_of, point_count, points_per_patch }

// A mark was measured from a twin if it's this close to where the twin would have put it.
const twin_slack = 130

// Below these, a pattern isn't worth a wall of practice.
const least_drift = 25
const least_lost_miss = 80

// Neither a drift nor her usual miss can be told from fewer marks than this.
const least_witnesses = 6

pub type Weakness = drift(Direction) | twins | gaps

pub type Finding =
  | drift(lean: Offset)
  | twins(count: Int, example: Glyph)
  | gaps(empty_miss: Int, usual_miss: Int)

pub table weakness_of(finding: Finding) -> Weakness {
  :drift(lean) => :drift(lean.direction())
  :twins(_, _) => :twins
  :gaps(_, _)  => :gaps
}

// A finding, and the distance that it cost her over the whole wall.
data Costed { finding: Finding, cost: Int }

// The scribble beside a point, and the look-alike that was taken for it.
pub data MixUp { meant: Scribble, used: Scribble }

// The part of a miss that the mix-up doesn't account for.
fn MixUp.rest_of(self, miss: Offset) -> Offset { miss.minus(@meant.center.offset_to(@used.center)) }

// A mark is `misplaced` if it's a stray on another point of its patch. No finding goes by those.
pub type Cause = mixed_up(MixUp) | in_gap | plain | misplaced

pub data Miss { offset: Offset, cause: Cause }

fn Miss.is_by_scribble(self) -> Bool { @cause is :plain | :mixed_up(_) }

// How far her hand was off, from whichever scribble she measured.
fn Miss.slip(self) -> Offset {
  if @cause is :mixed_up(mix_up) { mix_up.rest_of(@offset) } else { @offset }
}

// There's a miss for each point. The finding that cost the most distance is first.
pub data Review { misses: List<Miss>, findings: List<Finding> }

pub fn review_marks(wall: Wall, marks: [Point], level: Level) -> Review {
  require marks.size == wall.points.size

  // Each miss is the way from a point to its own mark. It's misplaced just if it's a stray on
  // another point, and otherwise it's in the open just if its own point is. A miss has one cause,
  // so such a stray is never a mix-up, and never the mark in the open that has her called lost.
  claim result.misses.size == marks.size
  claim every i, miss in result.misses { is_miss_of(miss, wall, i, marks[i], level) }

  // She's only said to have used a look-alike that she could see from the lift.
  claim every i, miss in result.misses {
    if miss.cause is :mixed_up(mix_up) { could_happen(mix_up, wall, i) }
  }

  // She's only called lost if a mark in the open really was 8 cm off, and as far off as she's told.
  claim every finding in result.findings { is_fair_about_gaps(finding, result.misses) }

  // A drift can carry a mark to a twin or away from one, so the causes depend on the drift, just as
  // it depends on them. A guess at it breaks the circle.
  guess = guess_lean(wall, marks, level)
  drift = find_drift(List.filled_by(marks.size, i => miss_of(wall, i, marks[i], level, guess)))
  misses = List.filled_by(marks.size, i => miss_of(wall, i, marks[i], level, drift else Offset {}))

  var costed = List<Costed>()
  if drift is some(lean) {
    leaning = misses.count(miss => miss.cause is not :misplaced and agrees(miss.slip(), lean))
    costed.push(Costed { finding: :drift(lean), cost: lean.length() * leaning })
  }

  if find_twins(misses) is some(found) { costed.push(found) }
  if find_gaps(misses, drift else Offset {}) is some(found) { costed.push(found) }

  costed.sort_by(found => -found.cost)
  Review { misses, findings: costed.map(found => found.finding) }
}

spec fn is_miss_of(miss: Miss, wall: Wall, index: Int, mark: Point, level: Level) -> Bool {
  0 <= index < point_count
    and miss.offset == wall.points[index].offset_to(mark)
    and (miss.cause is :misplaced) == is_on_other_point(wall.points, index, mark, level)
    and (miss.cause is :misplaced
      or (miss.cause is :in_gap) == wall.is_empty_at(wall.points[index]))
}

spec fn could_happen(mix_up: MixUp, wall: Wall, index: Int) -> Bool {
  (meant, used) = (mix_up.meant, mix_up.used)
  0 <= index < point_count
    and wall.scribbles.has(meant)
    and wall.scribbles.has(used)
    and used != meant
    and used.glyph == meant.glyph
    and meant.distance_to(wall.points[index]) < empty_distance
    and wall.patches[index / points_per_patch].has(used.center, margin: -used.radius)
}

spec fn is_fair_about_gaps(finding: Finding, misses: [Miss]) -> Bool {
  :gaps(told, _) = finding else return true
  told >= 80 and misses.any(miss => miss.cause is :in_gap and miss.offset.length() >= told)
}

fn miss_of(wall: Wall, index: Int, mark: Point, level: Level, drift: Offset) -> Miss {
  require 0 <= index < point_count
  claim is_miss_of(result, wall, index, mark, level)
  claim if result.cause is :mixed_up(mix_up) { could_happen(mix_up, wall, index) }

  point = wall.points[index]
  offset = point.offset_to(mark)
  if is_misplaced(wall.points, index, mark, level) { return Miss { offset, cause: :misplaced } }
  if wall.is_empty_at(point) { return Miss { offset, cause: :in_gap } }
  if length_without(drift, offset) <= twin_slack { return Miss { offset, cause: :plain } }

  closest = possible_mix_ups(wall, index).min_by(it => length_without(drift, it.rest_of(offset)))
  if closest is some(mix_up) and length_without(drift, mix_up.rest_of(offset)) <= twin_slack {
    return Miss { offset, cause: :mixed_up(mix_up) }
  }

  Miss { offset, cause: :plain }
}

// Each scribble beside a point, with each of its look-alikes that reaches into the patch.
fn possible_mix_ups(wall: Wall, index: Int) -> List<MixUp> {
  require 0 <= index < point_count
  claim every mix_up in result { could_happen(mix_up, wall, index) }

  (point, patch) = (wall.points[index], wall.patches[patch_of(index)])
  var mix_ups = List<MixUp>()
  for meant in wall.scribbles {
    if meant.distance_to(point) >= empty_distance { continue }
    for used in wall.scribbles {
      if used.glyph == meant.glyph
          and used != meant
          and patch.has(used.center, margin: -used.radius) {
        mix_ups.push(MixUp { meant, used })
      }
    }
  }

  mix_ups
}

// Each mark has a slip for every scribble that it might have been measured from. This returns the
// slip that the marks come nearest to having in common, and in a tie the shortest.
fn guess_lean(wall: Wall, marks: [Point], level: Level) -> Offset {
  var choices = List<List<Offset>>()
  for i, point in wall.points {
    if wall.is_empty_at(point) or is_misplaced(wall.points, i, marks[i], level) { continue }
    offset = point.offset_to(marks[i])
    choices.push([offset] + possible_mix_ups(wall, i).map(mix_up => mix_up.rest_of(offset)))
  }

  guesses = choices.flat_map(slips => slips)
  guesses.min_by(guess => (choices.sum(slips => misfit(guess, slips)), guess.length()))
    else Offset {}
}

// The distance to the nearest slip. It has a limit, so that a wild mark has no say.
fn misfit(guess: Offset, slips: [Offset]) -> Int {
  var nearest = twin_slack
  for slip in slips { nearest = min(nearest, slip.minus(guess).length()) }

  nearest
}

// How her hand does beside the scribbles. On a twins drill, mix-ups can leave few other marks or
// none, and then they count too.
fn usual_slips(misses: [Miss]) -> List<Offset> {
  claim if misses.any(miss => miss.is_by_scribble()) { not result.is_empty() }

  plain = misses.filter(miss => miss.cause is :plain)
  if plain.size >= least_witnesses { return plain.map(miss => miss.offset) }
  misses.filter(miss => miss.is_by_scribble()).map(miss => miss.slip())
}

// This goes by the median, so that a few wild marks can neither fake a drift nor hide one.
fn find_drift(misses: [Miss]) -> Offset? {
  offsets = usual_slips(misses)
  if offsets.size < least_witnesses { return none }

  lean = Offset { x: median(offsets.map(it => it.x)), y: median(offsets.map(it => it.y)) }
  agreeing = offsets.count(offset => agrees(offset, lean))
  if lean.length() >= least_drift and 3 * agreeing >= 2 * offsets.size { lean } else { none }
}

// Whether two offsets point within 60 degrees of each other.
fn agrees(a: Offset, b: Offset) -> Bool { 2 * (a.x * b.x + a.y * b.y) > a.length() * b.length() }

fn find_twins(misses: [Miss]) -> Costed? {
  mixed = misses.filter(miss => miss.cause is :mixed_up(_))
  :mixed_up(first) = (try mixed.first()).cause else return none
  Costed {
    finding: :twins(mixed.size, first.meant.glyph),
    cost: mixed.sum(miss => miss.offset.length()),
  }
}

fn find_gaps(misses: [Miss], drift: Offset) -> Costed? {
  // Getting lost is never overlooked in a hand that's steady elsewhere, whichever twins it took.
  spec is_lost_in_the_open = every miss in misses {
    match miss.cause {
      :in_gap => miss.offset.length() >= 200 and miss.offset.minus(drift).length() >= 200
      :plain | :mixed_up(_) =>
        miss.slip().length() <= 100 or miss.slip().minus(drift).length() <= 100
      :misplaced => true
    }
  }

  spec has_both_kinds = misses.any(miss => miss.cause is :in_gap)
    and misses.any(miss => miss.cause is :plain | :mixed_up(_))
  claim if has_both_kinds and is_lost_in_the_open { result?.finding is some(:gaps(_, _)) }
  claim if result is some(found) { is_fair_about_gaps(found.finding, misses) }

  in_gaps = misses.filter(it => it.cause is :in_gap).map(it => length_without(drift, it.offset))
  usual = usual_slips(misses).map(slip => length_without(drift, slip))

  prove if is_lost_in_the_open { in_gaps.all(it => it >= 200) and usual.all(it => it <= 100) }
  proof mean_keeps_bound(usual, 100)
  proof mean_keeps_bound(in_gaps, 200)  // So one mean is at least twice the other.

  empty_miss = try mean(in_gaps)
  usual_miss = try mean(usual)
  if empty_miss < max(least_lost_miss, 2 * usual_miss) { return none }

  proof mean_keeps_bound(in_gaps, empty_miss - 1)  // So some miss is as long as their mean.
  prove in_gaps.any(it => it >= empty_miss)
  Costed { finding: :gaps(empty_miss, usual_miss), cost: (empty_miss - usual_miss) * in_gaps.size }
}

// A drift can excuse a miss, but a mark that didn't drift is no worse for that.
fn length_without(drift: Offset, miss: Offset) -> Int {
  min(miss.length(), miss.minus(drift).length())
}

fn mean(lengths: [Int]) -> Int? { (lengths.sum() + lengths.size / 2).checked_div(lengths.size) }

proof fn mean_keeps_bound(lengths: [Int], bound: Size) {
  claim if mean(lengths) returns some(value) and lengths.all(it => it >= bound) { value >= bound }
  claim if mean(lengths) returns some(value) and lengths.all(it => it <= bound) { value <= bound }
}

fn median(numbers: [Int]) -> Int {
  require numbers.size > 0

  sorted = numbers.sorted()
  (sorted[(sorted.size - 1) / 2] + sorted[sorted.size / 2]) / 2
}
