// Helpers that the tests of the rules and of the page share. The sample wall is in sample.tests.
import ./geometry { Point }
import ./practice { Practice }
import ./sample { marks_off_by }
import ./wall { Scribble, Wall }

// Makes these marks in order, from the wall's first, and moves the lift as it goes.
pub fn mark_wall(edit practice: Practice, take marks: List<Point>) {
  for i, mark in marks {
    practice.apply(:go_to(i / 3))
    practice.apply(:mark(i, mark))
  }
}

// Marks the whole wall, with each mark `lean` to the right of its point, and steps back.
pub fn finish_wall(edit practice: Practice, lean: Int) {
  mark_wall(edit practice, marks_off_by(practice.wall, _ => (lean, 0)))
  practice.apply(:step_back)
}

// Where a point's mark would go if it were measured from a look-alike in the same patch.
// It's a model to check the builder and the review by, so it shares no helper with them.
pub fn decoy_of(wall: Wall, index: Int) -> Point? {
  (point, patch) = (wall.points[index], wall.patches[index / 3])
  for near in wall.scribbles.filter(it => it.distance_to(point) < 100) {
    for other in wall.scribbles {
      if other == near or other != (Scribble { ..near, center: other.center }) { continue }
      if not patch.has(other.center, margin: -other.radius) { continue }
      decoy = point.moved(near.center.offset_to(other.center)) else continue
      if patch.has(decoy) { return decoy }
    }
  }

  none
}
