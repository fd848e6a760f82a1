import random
import ./builder { build_wall }
import ./designs { Design }
import ./helpers { decoy_of }
import ./levels { standard_at }
import ./sample { is_gap, marks_off_by, sample_wall, twinned_wall }
import ./strays { point_taken_for }

fn findings_with(error: fn(Int) -> (Int, Int)) -> List<Finding> {
  review_marks(sample_wall(), marks_off_by(sample_wall(), error), 1).findings
}

test "exact marks, or a lean that's too small to matter, show no habit" {
  expect findings_with(_ => (0, 0)) == []
  expect findings_with(_ => (24, 0)) == []
}

test "marks that lean one way are a drift, even beside a wild one" {
  expect findings_with(_ => (25, 0)) == [:drift(Offset { x: 25 })]
  found = findings_with(i => if i == 4 { (700, -700) } else { (-40, 45) })
  expect found == [:drift(Offset { x: -40, y: 45 })]
  expect weakness_of(found[0]) == :drift(:down_left)
}

test "a bare majority on one side isn't a drift" {
  expect findings_with(i => if i < 10 { (60, 0) } else { (-60, 0) }) == []
}

test "a mark beside the twin is a mix-up, and one that's as far off elsewhere isn't" {
  expect findings_with(i => if i == 3 { (640, -30) } else { (0, 0) }) == [:twins(1, :zigzag)]
  expect findings_with(i => if i == 3 { (0, 600) } else { (0, 0) }) == []
}

test "a drift that happens to reach a twin is only a drift" {
  expect findings_with(i => (490, 0)) == [:drift(Offset { x: 490 })]
}

test "misses in empty stretches count only if the other marks are much better" {
  expect findings_with(i => if is_gap(i) { (0, 150) } else { (20, 0) }) == [:gaps(150, 20)]
  expect findings_with(i => (0, if i % 2 == 0 { 150 } else { -150 })) == []
}

test "a drift needs two thirds of the marks, and at least six to go by" {
  expect findings_with(i => if i < 12 { (60, 0) } else { (-60, 0) }) == [:drift(Offset { x: 60 })]
  expect findings_with(i => if i < 11 { (60, 0) } else { (-60, 0) }) == []

  six = findings_among_twins(0, i => if i < 7 { (40, 0) } else { (0, 400) })
  five = findings_among_twins(0, i => if i < 6 { (40, 0) } else { (0, 400) })
  expect six.map(weakness_of) == [:twins, :drift(:right)] and five.map(weakness_of) == [:twins]
}

test "a mix-up is within 13 cm of the twin's place, and not a millimeter over" {
  expect findings_with(i => if i == 3 { (600, 130) } else { (0, 0) }) == [:twins(1, :zigzag)]
  expect findings_with(i => if i == 3 { (600, 131) } else { (0, 0) }) == []
}

test "misses in the open count from 8 cm, and from twice the others" {
  expect findings_with(i => if is_gap(i) { (0, 80) } else { (0, 0) }) == [:gaps(80, 0)]
  expect findings_with(i => if is_gap(i) { (0, 79) } else { (0, 0) }) == []

  wobbles = [(60, 0), (-60, 0)]
  expect findings_with(i => if is_gap(i) { (0, 120) } else { wobbles[i % 2] }) == [:gaps(120, 60)]
  expect findings_with(i => if is_gap(i) { (0, 119) } else { wobbles[i % 2] }) == []
}

// On the twinned wall, with the marks in the open this far to the left of their points.
fn findings_among_twins(open_miss: Int, error: fn(Int) -> (Int, Int)) -> List<Finding> {
  marks = marks_off_by(twinned_wall(), i => if is_gap(i) { (-open_miss, 0) } else { error(i) })
  review_marks(twinned_wall(), marks, 1).findings
}

test "misses in the open are noticed when every other mark went to a twin" {
  expect findings_among_twins(250, _ => (0, 400)) == [:twins(15, :spiral), :gaps(250, 0)]
}

test "among mix-ups, one wild mark doesn't hide the misses in the open" {
  found = findings_among_twins(250, i => if i == 1 { (300, 0) } else { (0, 400) })
  expect found == [:twins(14, :spiral), :gaps(250, 20)]
}

test "a hand that's as unsteady beside the twins isn't lost in the open" {
  wobbles = [(-100, 400), (100, 400), (0, 300), (0, 500)]
  expect findings_among_twins(100, i => wobbles[i % 4]) == [:twins(15, :spiral)]

  leaning = findings_among_twins(100, _ => (-100, 400))
  expect leaning == [:twins(15, :spiral), :drift(Offset { x: -100 })]
}

test "mix-ups are left out of the usual miss once there are six other marks to go by" {
  five = findings_among_twins(250, i => if i < 6 { (0, 21) } else { (0, 400) })
  six = findings_among_twins(250, i => if i < 7 { (0, 21) } else { (0, 400) })
  expect five.last() == :gaps(250, 7) and six.last() == :gaps(250, 21)
}

test "three habits at once are told apart, with the costliest first" {
  found = findings_with(i => match i {
    0 | 3 => (640, 0)
    2 | 8 | 14 => (40, -100)
    else => (40, 0)
  })

  expect found == [:twins(2, :spiral), :drift(Offset { x: 40 }), :gaps(100, 0)]
}

test "a hand that only wobbles is seldom told that it has a habit" {
  wobble = each(15.0, 40.0, 80.0)
  var rng = random.new(1), false_alarms = 0
  for _ in 0..300 {
    errors = List.filled_by(36, _ => (rng.normal() * wobble).to_int_clamped(-400, 400))
    if findings_with(i => (errors[i], errors[18 + i])) != [] { false_alarms += 1 }
  }

  expect false_alarms <= 30
}

test "a mark is left out only if it's a stray, and within the allowance of another point" {
  // Point 2 is in the open, and point 1 is 500 to the left of it and 400 above.
  expect findings_with(i => if i == 2 { (-590, -400) } else { (0, 0) }) == []
  expect findings_with(i => if i == 2 { (-591, -400) } else { (0, 0) }) == [:gaps(238, 0)]

  var wall = sample_wall()
  wall.points[1] = Point { x: 1230, y: 1400 }
  marks = marks_off_by(wall, i => if is_gap(i) { (-270, 0) } else { (0, 0) })
  expect review_marks(wall, marks, 1).misses[2].cause == :in_gap
  expect review_marks(wall, marks, 2).misses[2].cause == :misplaced
}

test "a look-alike that's out of her reach isn't blamed for a wild mark" {
  var wall = sample_wall()
  wall.scribbles.push(Scribble { glyph: :star, center: Point { x: 1000, y: 60 }, radius: 120 })
  marks = marks_off_by(wall, i => if i == 1 { (0, -790) } else { (0, 0) })
  expect review_marks(wall, marks, 1).findings == []
}

test "of two pairs of look-alikes, the one that fits her mark better is named" {
  var wall = sample_wall()
  for (x, y) in [(2300, 750), (2900, 850)] {
    wall.scribbles.insert(0, Scribble { glyph: :seven, center: Point { x, y }, radius: 120 })
  }

  marks = marks_off_by(wall, i => if i == 3 { (600, 0) } else { (0, 0) })
  expect review_marks(wall, marks, 1).findings == [:twins(1, :zigzag)]
}

test "exact marks in the open aren't lost, though the others drift" {
  expect findings_with(i => if is_gap(i) { (0, 0) } else { (100, 0) })
    == [:drift(Offset { x: 100 })]
}

test "a drift is noticed when every mark went to a twin" {
  found = findings_among_twins(0, _ => (60, 400))
  expect found == [:twins(15, :spiral), :drift(Offset { x: 60 })]
}

test "a mix-up is noticed when a drift has carried the mark away from the twin" {
  found = findings_with(i => if i is 0 | 3 { (600, 150) } else { (0, 150) })
  expect found == [:drift(Offset { y: 150 }), :twins(2, :spiral)]
}

// The rest are on walls that the builder made.

test "a learner who has one habit and a slight wobble is told of just that habit" (
  seed: u32,
  design: Design,
  level: Level,
  habit: Weakness,
) {
  wall = build_wall(seed, design, level, each(none, some(habit)))
  var rng = random.new(seed), marks = List<Point>()
  for i, point in wall.points {
    aim = match habit {
      :drift(way) => point.moved(way.times(60))
      :twins => some(decoy_of(wall, i) else point)
      :gaps =>
        point.moved(Direction.all[i % 8].times(if wall.is_empty_at(point) { 130 } else { 0 }))
    }

    wobble = Offset { x: rng.between(-12, 12), y: rng.between(-12, 12) }
    marks.push(aim?.moved(wobble) else panic("a mark is off the wall"))
  }

  expect review_marks(wall, marks, level).findings.map(weakness_of) == [habit]
}

test "on a twins drill, a learner who takes every twin and is lost in the open is told of both" (
  seed: u32,
  design: Design,
  level: Level,
) {
  wall = build_wall(seed, design, level, :twins)
  var marks = List<Point>()
  for i, point in wall.points {
    lost = point.moved(Offset { x: 250 }) else panic("a mark is off the wall")
    marks.push(if wall.is_empty_at(point) { lost } else { decoy_of(wall, i) else point })
  }

  expect review_marks(wall, marks, level).findings.map(weakness_of) == [:twins, :gaps]
}

test "a mark that's measured from a twin is traced to that pair" (
  seed: u32,
  design: Design,
  level: Level,
  drill: Weakness?,
) {
  wall = build_wall(seed, design, level, drill)
  marks = List.filled_by(18, i => decoy_of(wall, i) else wall.points[i])
  for miss in review_marks(wall, marks, level).misses {
    traced = match miss.cause {
      :mixed_up(pair) => pair.meant.center.offset_to(pair.used.center)
      else => Offset {}
    }

    expect traced == miss.offset
  }
}

type Lean = Int where 40 <= it <= 200
type Quarters = Int where 0 <= it <= 4

test "a learner who has any mix of habits is told of just those, on any drill" (
  seed: u32,
  design: Design,
  level: Level,
  drill: Weakness?,
  way: Direction,
  lean: Lean?,
  twins_taken: Quarters,
  gets_lost: Bool,
) {
  wall = build_wall(seed, design, level, drill)
  across = Direction.all[(Int(way) + 2) % 8]
  var rng = random.new(seed), marks = List<Point>(), habits = Set<Weakness>()
  for i, point in wall.points {
    wobble = Offset { x: rng.between(-10, 10), y: rng.between(-10, 10) }
    var slip = way.times(lean else 0).minus(wobble)
    if gets_lost and wall.is_empty_at(point) {
      slip = slip.minus(across.times(if rng.chance(0.5) { 130 } else { -130 }))
      habits.add(:gaps)
    }

    if rng.below(4) < twins_taken and decoy_of(wall, i)?.moved(slip) is some(mark) {
      marks.push(mark)

      // A drift can carry it on to another point, where it's left out.
      if point_taken_for(wall.points, i, mark, level) is none { habits.add(:twins) }
    } else {
      marks.push(point.moved(slip) else panic("a mark is off the wall"))
    }
  }

  if lean is not none { habits.add(:drift(way)) }
  expect Set.of(review_marks(wall, marks, level).findings.map(weakness_of)) == habits
}

// Puts the mark at `index` anywhere within the allowance of another point of its patch. Returns
// none if it wouldn't be a stray there.
fn on_other_point(wall: Wall, index: Int, level: Level, edit rng: random.Rng) -> Point? {
  allowance = standard_at(level).allowance
  other = wall.points[index / 3 * 3 + (index + 1 + rng.below(2)) % 3]
  mark = try other.moved(Direction.all[rng.below(8)].times(rng.between(0, allowance)))
  is_near = other.distance_to(mark) <= allowance
  if is_near and wall.points[index].distance_to(mark) > 3 * allowance { mark } else { none }
}

type MarkIndex = Int where 0 <= it < 18

test "strays on other points show no weakness, and change no figure by where they are" (
  seed: u32,
  design: Design,
  level: Level,
  drill: Weakness?,
  misplaced: List<MarkIndex>,
  is_rest_exact: Bool,
) {
  wall = build_wall(seed, design, level, drill)
  var rng = random.new(seed), marks = copy wall.points
  if not is_rest_exact {
    for i, point in wall.points {
      aim = if rng.chance(0.5) { decoy_of(wall, i) else point } else { point }
      slip = Offset { x: rng.between(30, 70), y: if wall.is_empty_at(point) { 150 } else { 0 } }
      marks[i] = aim.moved(slip) else aim
    }
  }

  var others = copy marks
  for index in misplaced {
    one = on_other_point(wall, index, level, edit rng) else continue
    another = on_other_point(wall, index, level, edit rng) else continue
    (marks[index], others[index]) = (one, another)
  }

  findings = review_marks(wall, marks, level).findings
  expect findings == review_marks(wall, others, level).findings
  if is_rest_exact { expect findings == [] }
}
