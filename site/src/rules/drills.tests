import ./builder { build_wall }
import ./designs { Design }
import ./helpers { decoy_of }
import ./levels { Level }
import ./review { review_marks, weakness_of }
import ./wall { Wall }

fn twin_count(wall: Wall) -> Int {
  List.filled_by(18, i => decoy_of(wall, i)).count(decoy => decoy is not none)
}

fn gap_count(wall: Wall) -> Int { wall.points.count(point => wall.is_empty_at(point)) }

fn bracket_count(wall: Wall, way: Direction) -> Int {
  wall.points.count(point => {
    offsets = wall.scribbles.map(it => point.offset_to(it.center)).filter(it => it.length() < 250)
    offsets.any(it => it.direction() == way and offsets.has(Offset {}.minus(it)))
  })
}

test "any wall can show up a mix-up or an empty stretch" (
  seed: u32,
  design: Design,
  level: Level,
  drill: Weakness?,
) {
  wall = build_wall(seed, design, level, drill)
  expect twin_count(wall) >= 1 and gap_count(wall) >= 3
}

test "a drill has more of its own difficulty than a mixed wall" (
  seed: u32,
  design: Design,
  level: Level,
  way: Direction,
) {
  mixed = build_wall(seed, design, level, none)
  expect gap_count(build_wall(seed, design, level, :gaps)) >= 9 and gap_count(mixed) <= 4
  expect twin_count(build_wall(seed, design, level, :twins)) >= 10 and twin_count(mixed) < 10
  expect bracket_count(build_wall(seed, design, level, :drift(way)), way) >= 9
  expect bracket_count(mixed, way) == 0
}

// Each patch has a look-alike to go wrong by, and that one slip alone is noticed.
fn expect_twins_in_every_patch(wall: Wall, level: Level) {
  for patch in 0..6 {
    twinned = List.filled_by(3, i => 3 * patch + i).filter(i => decoy_of(wall, i) is not none)
    expect not twinned.is_empty()

    for index in twinned {
      var marks = wall.points
      marks[index] = decoy_of(wall, index) else panic("it has a twin")
      expect review_marks(wall, marks, level).findings.map(weakness_of) == [:twins]
    }
  }
}

test "a twins drill has twins in every patch" (seed: u32, design: Design, level: Level) {
  expect_twins_in_every_patch(build_wall(seed, design, level, :twins), level)
}

test "a twins drill is sprayed again if both pairs that didn't fit were one patch's" {
  expect_twins_in_every_patch(build_wall(8300, :goldfish, 1, :twins), 1)
}
