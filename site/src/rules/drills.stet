// Arranges the scribbles beside each point, so that a wall exercises one weakness.
import math { tau }
import ./geometry { Direction, Offset, Patch, Point }
import ./review { Weakness }
import ./sprayer { Sprayer }
import ./wall { Radius, Scribble, patch_count, patch_of }

const landmark_radius: Radius = 125
const landmark_spacing = 15
const tries = 300
const most_pairs_left_out = 2

// What a point has beside it: one scribble, one that has a look-alike nearby, nothing at all, or a
// scribble on each side.
type Setting = single | twinned | empty | bracketed(Direction)

// Every wall keeps a few twins and empty stretches, so that a new weakness can still show up.
table settings_for(drill: Weakness?, is_even_patch: Bool) -> List<Setting> {
  none              | true  => [:twinned, :single, :single]
  none              | false => [:twinned, :empty, :single]
  some(:drift(way)) | true  => [:twinned, :bracketed(way), :bracketed(way)]
  some(:drift(way)) | false => [:empty, :bracketed(way), :bracketed(way)]
  some(:twins)      | true  => [:twinned, :twinned, :twinned]
  some(:twins)      | false => [:twinned, :twinned, :empty]
  some(:gaps)       | true  => [:empty, :twinned, :single]
  some(:gaps)       | false => [:empty, :empty, :single]
}

// Starts from a blank wall. Where points are close together, some arrangements leave no room for
// the pairs, so this paints those out and tries another.
pub fn spray_drill(edit sprayer: Sprayer, drill: Weakness?, points: [Point], patches: [Patch]) {
  for _ in 0..tries {
    sprayer.scribbles.clear()
    sprayer.clearings.clear()
    if arrange(edit sprayer, drill, points, patches) <= most_pairs_left_out { return }
  }
}

// Returns how many pairs there was no room for.
fn arrange(edit sprayer: Sprayer, drill: Weakness?, points: [Point], patches: [Patch]) -> Int {
  var settings = List<Setting>()
  for patch in 0..patch_count {
    var group = settings_for(drill, patch % 2 == 0)
    sprayer.rng.shuffle(edit group)
    settings.append(group)
  }

  for i, point in points {
    if settings[i] is :empty { sprayer.clearings.push(point) }
  }

  var plain = List<Int>()
  for i, point in points {
    is_set = match settings[i] {
      :single => false
      :empty => true
      :twinned => spray_twins(edit sprayer, point, patches[patch_of(i)], points)
      :bracketed(way) => spray_bracket(edit sprayer, point, patches[patch_of(i)], way)
    }

    if not is_set { plain.push(i) }
  }

  // These come last, since one scribble fits where a pair wouldn't.
  for i in plain { spray_single(edit sprayer, points[i], patches[patch_of(i)]) }

  plain.count(i => settings[i] is not :single)
}

fn spray_single(edit sprayer: Sprayer, point: Point, patch: Patch) {
  for _ in 0..tries {
    center = point.moved(random_offset(edit sprayer, 130, 230)) else continue
    if fits(sprayer, center, patch) { return sprayer.spray(center, landmark_radius) }
  }
}

// The twin is close enough that the wrong place for the mark is within reach too. That place is
// kept away from the other points, so that a mark made out of turn isn't taken for a mix-up.
// This and the next return false if there's no room.
fn spray_twins(edit sprayer: Sprayer, point: Point, patch: Patch, points: [Point]) -> Bool {
  for _ in 0..tries {
    center = point.moved(random_offset(edit sprayer, 130, 210)) else continue
    apart = random_offset(edit sprayer, 380, 700)
    (some(twin), some(decoy)) = (center.moved(apart), point.moved(apart)) else continue
    if not (fits(sprayer, center, patch) and fits(sprayer, twin, patch)) { continue }
    if not patch.has(decoy, margin: 50) or points.any(it => it.distance_to(decoy) < 250) {
      continue
    }

    sprayer.spray(center, landmark_radius)
    original = sprayer.scribbles[sprayer.scribbles.size - 1]
    sprayer.scribbles.push(Scribble { ..original, center: twin })
    return true
  }

  false
}

// The point is halfway between two scribbles that lie along the drift, so a lean makes the two
// spaces unequal.
fn spray_bracket(edit sprayer: Sprayer, point: Point, patch: Patch, way: Direction) -> Bool {
  for _ in 0..tries {
    arm = random_offset(edit sprayer, 135, 240)
    if arm.direction() != way { continue }
    ahead = point.moved(arm) else continue
    behind = point.moved(Offset {}.minus(arm)) else continue
    if fits(sprayer, ahead, patch) and fits(sprayer, behind, patch) {
      sprayer.spray(ahead, landmark_radius)
      sprayer.spray(behind, landmark_radius)
      return true
    }
  }

  false
}

fn fits(sprayer: Sprayer, center: Point, patch: Patch) -> Bool {
  patch.has(center, margin: 30) and sprayer.has_room(center, landmark_radius, landmark_spacing)
}

fn random_offset(edit sprayer: Sprayer, shortest: Int, longest: Int) -> Offset {
  length = F64(sprayer.rng.between(shortest, longest))
  angle = sprayer.rng.float() * tau
  Offset { x: (length * angle.cos()).to_int_clamped(), y: (length * angle.sin()).to_int_clamped() }
}
