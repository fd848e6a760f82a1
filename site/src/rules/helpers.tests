// Helpers that the tests of the rules and of the page share. The sample wall is in sample.tests.
import ./geometry { Point }
import ./practice { Practice }
import ./sample { marks_off_by }

// Makes these marks in order, from the wall's first, and moves the lift as it goes.
pub fn mark_wall(edit practice: Practice, take marks: List<Point>) {
  for i, mark in marks {
    practice.apply(:go_to(i / 3))
    practice.apply(:mark(i, mark))
  }
}

// Marks the whole wall, with each mark `lean` to the right of its point, and steps back.
pub fn finish_wall(edit practice: Practice, lean: Int) {
  mark_wall(edit practice, marks_off_by(practice.wall, _ => (lean, 0)))
  practice.apply(:step_back)
}
