// What the page says of each kind of wall. The builder works by trial and error, so each wall that
// it makes is checked against this.
import ./geometry { Direction, Offset, Point }
import ./review { Weakness }
import ./wall { Scribble, Wall, point_count, points_per_patch }

// A scribble whose rim is within this many millimeters of a point is one that she'd measure from.
const landmark_distance = 125

const half = point_count / 2

// Any wall can show up a new weakness, and a drill has its own at half of the points or more.
pub fn is_as_promised(wall: Wall, drill: Weakness?) -> Bool {
  twinned = List.filled_by(point_count, index => has_twin(wall, index))
  in_the_open = wall.points.count(point => wall.is_empty_at(point))
  if not twinned.has(true) or in_the_open == 0 { return false }

  match drill {
    none => true
    some(:drift(way)) => wall.points.count(point => is_bracketed(wall, point, way)) >= half
    some(:twins) => twinned.count(it => it) >= half
      and twinned.chunks(points_per_patch).all(patch => patch.has(true))
    some(:gaps) => in_the_open >= half
  }
}

// Whether a scribble beside this point has an exact copy, with both of them within reach, and the
// wrong place for the mark too.
fn has_twin(wall: Wall, index: Int) -> Bool {
  (point, patch) = (wall.points[index], wall.patches[index / points_per_patch])
  in_reach = wall.scribbles.filter(scribble => patch.has(scribble.center))
  for near in in_reach.filter(scribble => scribble.distance_to(point) <= landmark_distance) {
    for twin in in_reach {
      if twin == near or twin != (Scribble { ..near, center: twin.center }) { continue }
      decoy = point.moved(near.center.offset_to(twin.center)) else continue
      if patch.has(decoy) { return true }
    }
  }

  false
}

// Whether the point is halfway between two scribbles that lie along `way`.
fn is_bracketed(wall: Wall, point: Point, way: Direction) -> Bool {
  arms = wall.scribbles
    .filter(scribble => scribble.distance_to(point) <= landmark_distance)
    .map(scribble => point.offset_to(scribble.center))
  arms.any(arm => arm.direction() == way and arms.has(Offset {}.minus(arm)))
}
