import random
import ./builder { build_wall }
import ./designs { Design }
import ./levels { Level, standard_at }
import ./review { review_marks, weakness_of }
import ./strays { point_taken_for }
import ./wall { Wall }

// Where a point's mark would go if it were measured from a look-alike in the same patch.
fn decoy_of(wall: Wall, index: Int) -> Point? {
  (point, patch) = (wall.points[index], wall.patches[index / 3])
  for near in wall.scribbles.filter(it => it.distance_to(point) < 100) {
    for other in wall.scribbles {
      if other == near or other != (Scribble { ..near, center: other.center }) { continue }
      if not patch.has(other.center, margin: -other.radius) { continue }
      decoy = point.moved(near.center.offset_to(other.center)) else continue
      if patch.has(decoy) { return decoy }
    }
  }

  none
}

fn twin_count(wall: Wall) -> Int {
  List.filled_by(18, i => decoy_of(wall, i)).count(decoy => decoy is not none)
}

fn gap_count(wall: Wall) -> Int { wall.points.count(point => wall.is_empty_at(point)) }

fn bracket_count(wall: Wall, way: Direction) -> Int {
  wall.points.count(point => {
    offsets = wall.scribbles.map(it => point.offset_to(it.center)).filter(it => it.length() < 250)
    offsets.any(it => it.direction() == way and offsets.has(Offset {}.minus(it)))
  })
}

test "any wall can show up a mix-up or an empty stretch" (
  seed: u32,
  design: Design,
  level: Level,
  drill: Weakness?,
) {
  wall = build_wall(seed, design, level, drill)
  expect twin_count(wall) >= 1 and gap_count(wall) >= 3
}

test "a drill has more of its own difficulty than a mixed wall" (
  seed: u32,
  design: Design,
  level: Level,
  way: Direction,
) {
  mixed = build_wall(seed, design, level, none)
  expect gap_count(build_wall(seed, design, level, :gaps)) >= 9 and gap_count(mixed) <= 4
  expect twin_count(build_wall(seed, design, level, :twins)) >= 10 and twin_count(mixed) < 10
  expect bracket_count(build_wall(seed, design, level, :drift(way)), way) >= 9
  expect bracket_count(mixed, way) == 0
}

// Each patch has a look-alike to go wrong by, and that one slip alone is noticed.
fn expect_twins_in_every_patch(wall: Wall, level: Level) {
  for patch in 0..6 {
    twinned = List.filled_by(3, i => 3 * patch + i).filter(i => decoy_of(wall, i) is not none)
    expect not twinned.is_empty()

    for index in twinned {
      var marks = wall.points
      marks[index] = decoy_of(wall, index) else panic("it has a twin")
      expect review_marks(wall, marks, level).findings.map(weakness_of) == [:twins]
    }
  }
}

test "a twins drill has twins in every patch" (seed: u32, design: Design, level: Level) {
  expect_twins_in_every_patch(build_wall(seed, design, level, :twins), level)
}

test "a twins drill is sprayed again if both pairs that didn't fit were one patch's" {
  expect_twins_in_every_patch(build_wall(8300, :goldfish, 1, :twins), 1)
}

test "a learner who has one habit and a slight wobble is told of just that habit" (
  seed: u32,
  design: Design,
  level: Level,
  habit: Weakness,
) {
  wall = build_wall(seed, design, level, each(none, some(habit)))
  var rng = random.new(seed), marks = List<Point>()
  for i, point in wall.points {
    aim = match habit {
      :drift(way) => point.moved(way.times(60))
      :twins => some(decoy_of(wall, i) else point)
      :gaps =>
        point.moved(Direction.all[i % 8].times(if wall.is_empty_at(point) { 130 } else { 0 }))
    }

    wobble = Offset { x: rng.between(-12, 12), y: rng.between(-12, 12) }
    marks.push(aim?.moved(wobble) else panic("a mark is off the wall"))
  }

  expect review_marks(wall, marks, level).findings.map(weakness_of) == [habit]
}

test "on a twins drill, a learner who takes every twin and is lost in the open is told of both" (
  seed: u32,
  design: Design,
  level: Level,
) {
  wall = build_wall(seed, design, level, :twins)
  var marks = List<Point>()
  for i, point in wall.points {
    lost = point.moved(Offset { x: 250 }) else panic("a mark is off the wall")
    marks.push(if wall.is_empty_at(point) { lost } else { decoy_of(wall, i) else point })
  }

  expect review_marks(wall, marks, level).findings.map(weakness_of) == [:twins, :gaps]
}

test "a mark that's measured from a twin is traced to that pair" (
  seed: u32,
  design: Design,
  level: Level,
  drill: Weakness?,
) {
  wall = build_wall(seed, design, level, drill)
  marks = List.filled_by(18, i => decoy_of(wall, i) else wall.points[i])
  for miss in review_marks(wall, marks, level).misses {
    traced = match miss.cause {
      :mixed_up(pair) => pair.meant.center.offset_to(pair.used.center)
      else => Offset {}
    }

    expect traced == miss.offset
  }
}

type Lean = Int where 40 <= it <= 200
type Quarters = Int where 0 <= it <= 4

test "a learner who has any mix of habits is told of just those, on any drill" (
  seed: u32,
  design: Design,
  level: Level,
  drill: Weakness?,
  way: Direction,
  lean: Lean?,
  twins_taken: Quarters,
  gets_lost: Bool,
) {
  wall = build_wall(seed, design, level, drill)
  across = Direction.all[(Int(way) + 2) % 8]
  var rng = random.new(seed), marks = List<Point>(), habits = Set<Weakness>()
  for i, point in wall.points {
    wobble = Offset { x: rng.between(-10, 10), y: rng.between(-10, 10) }
    var slip = way.times(lean else 0).minus(wobble)
    if gets_lost and wall.is_empty_at(point) {
      slip = slip.minus(across.times(if rng.chance(0.5) { 130 } else { -130 }))
      habits.add(:gaps)
    }

    if rng.below(4) < twins_taken and decoy_of(wall, i)?.moved(slip) is some(mark) {
      marks.push(mark)

      // A drift can carry it on to another point, where it's left out.
      if point_taken_for(wall.points, i, mark, level) is none { habits.add(:twins) }
    } else {
      marks.push(point.moved(slip) else panic("a mark is off the wall"))
    }
  }

  if lean is not none { habits.add(:drift(way)) }
  expect Set.of(review_marks(wall, marks, level).findings.map(weakness_of)) == habits
}

// Puts the mark at `index` anywhere within the allowance of another point of its patch. Returns
// none if it wouldn't be a stray there.
fn on_other_point(wall: Wall, index: Int, level: Level, edit rng: random.Rng) -> Point? {
  allowance = standard_at(level).tolerance
  other = wall.points[index / 3 * 3 + (index + 1 + rng.below(2)) % 3]
  mark = try other.moved(Direction.all[rng.below(8)].times(rng.between(0, allowance)))
  is_near = other.distance_to(mark) <= allowance
  if is_near and wall.points[index].distance_to(mark) > 3 * allowance { mark } else { none }
}

type MarkIndex = Int where 0 <= it < 18

test "strays on other points show no weakness, and change no figure by where they are" (
  seed: u32,
  design: Design,
  level: Level,
  drill: Weakness?,
  misplaced: List<MarkIndex>,
  is_rest_exact: Bool,
) {
  wall = build_wall(seed, design, level, drill)
  var rng = random.new(seed), marks = copy wall.points
  if not is_rest_exact {
    for i, point in wall.points {
      aim = if rng.chance(0.5) { decoy_of(wall, i) else point } else { point }
      slip = Offset { x: rng.between(30, 70), y: if wall.is_empty_at(point) { 150 } else { 0 } }
      marks[i] = aim.moved(slip) else aim
    }
  }

  var others = copy marks
  for index in misplaced {
    one = on_other_point(wall, index, level, edit rng) else continue
    another = on_other_point(wall, index, level, edit rng) else continue
    (marks[index], others[index]) = (one, another)
  }

  findings = review_marks(wall, marks, level).findings
  expect findings == review_marks(wall, others, level).findings
  if is_rest_exact { expect findings == [] }
}
