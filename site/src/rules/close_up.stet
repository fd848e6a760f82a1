// What can be seen from the lift. The close-up is drawn from this and nothing else, so it can't
// give away more than the claims here allow.
import ./geometry { Patch, Point }
import ./practice { Practice, Step }
import ./review { Miss, review_marks }
import ./strays { Stray }
import ./wall { PatchIndex, Scribble, end_index_of, first_index_of, points_per_patch }

// `marks` are this patch's, and `first_index` is the place of the first among the whole wall's.
pub data CloseUp {
  patch: Patch,
  scribbles: List<Scribble>,
  first_index: Int,
  marks: List<Point>,
  answer: Answer?,
}

// The two lines are SVG paths. There's a point and a miss for each of the patch's marks.
pub data Answer {
  true_line: Text,
  marked_line: Text,
  points: List<Point>,
  misses: List<Miss>,
  strays: List<Stray>,
}

pub fn close_up_of(practice: Practice) -> CloseUp {
  claim (result.answer is not none) == practice.stage.is_stepped_back

  // A blank close-up would hide the design too, so these say what it has to show.
  claim result.patch == practice.wall.patches[practice.patch]
  claim every scribble in practice.wall.scribbles {
    if result.patch.has(scribble.center, margin: -scribble.radius) {
      result.scribbles.has(scribble)
    }
  }

  spec first = practice.patch * points_per_patch
  claim result.first_index == first
    and result.marks.size == min(points_per_patch, practice.marks.size - first)
    and every i, mark in result.marks { mark == practice.marks[first + i] }
  claim if result.answer is some(answer) {
    answer.points == practice.wall.points[first..first + points_per_patch]
      and answer.true_line == practice.wall.motif.through(practice.wall.points).outline
      and answer.marked_line == practice.wall.motif.through(practice.marks).outline
      and answer.strays
        == practice.shown_strays().filter(it => first <= it.index < first + points_per_patch)
      and answer.misses.size == points_per_patch
      and every i, miss in answer.misses {
        miss.offset == answer.points[i].offset_to(result.marks[i])
      }
  }

  patch = practice.wall.patches[practice.patch]
  from = first_index_of(practice.patch)
  to = min(end_index_of(practice.patch), practice.marks.size)
  CloseUp {
    patch,
    scribbles: practice.wall.scribbles.filter(it => patch.has(it.center, margin: -it.radius)),
    first_index: from,
    marks: practice.marks[from..to],
    answer: if practice.stage.is_stepped_back { answer_for(practice, from, to) } else { none },
  }
}

fn answer_for(practice: Practice, from: Int, to: Int) -> Answer {
  wall = practice.wall
  Answer {
    true_line: wall.motif.through(wall.points).outline,
    marked_line: wall.motif.through(practice.marks).outline,
    points: wall.points[from..to],
    misses: review_marks(wall, practice.marks, practice.wall_level).misses[from..to],
    strays: practice.shown_strays().filter(it => practice.is_in_patch(it.index)),
  }
}

// Until she steps back, the close-up would be just the same if the design were any other, anywhere.
pub proof fn the_design_does_not_show(a: Practice, b: Practice) {
  require not a.stage.is_stepped_back and not b.stage.is_stepped_back
  require a.wall.scribbles == b.wall.scribbles and a.wall.patches == b.wall.patches
  require a.patch == b.patch and a.marks == b.marks
  claim close_up_of(a) == close_up_of(b)
}

// Two learners are at the same place in the same work, though their designs may be anywhere. The
// answer opens at each one's own worst patch, and Undo leaves it for the one that they both left.
spec fn are_in_step(a: Practice, b: Practice) -> Bool {
  a.wall.scribbles == b.wall.scribbles
    and a.wall.patches == b.wall.patches
    and a.stage == b.stage
    and a.stepped_back_from == b.stepped_back_from
    and (a.stepped_back_from is not none or a.patch == b.patch)
    and a.marks == b.marks
    and a.moves == b.moves
    and a.settled_moves == b.settled_moves
    and a.touch_up?.patch == b.touch_up?.patch
    and a.later_marks == b.later_marks
}

// Nor can she find the design by trying things. Whatever she does on a wall, her marks are the same
// as with any other design, and so is the close-up on a first try, a retry or a touch-up. This is
// never run.
pub fn no_steps_give_the_design_away(
  edit a: Practice,
  edit b: Practice,
  steps: [Step],
) -> ProofOnly<Bool> {
  proved require are_in_step(a, b) and every step in steps { step is not :next_wall(_) }
  claim result

  for step in steps {
    invariant are_in_step(a, b)

    a.apply(step)
    b.apply(step)
  }

  proof_only(
    a.marks == b.marks and if a.stage is :first_try | :retry { close_up_of(a) == close_up_of(b) },
  )
}

// In a touch-up, the close-up would also be the same whatever marks she had wiped. This is never
// run either.
pub fn no_steps_give_her_wiped_marks_away(
  edit a: Practice,
  edit b: Practice,
  patch: PatchIndex,
  steps: [Step],
) -> ProofOnly<Bool> {
  proved require a.stage.is_stepped_back and b.stage.is_stepped_back
  proved require a.wall.scribbles == b.wall.scribbles and a.wall.patches == b.wall.patches
  proved require every i, mark in a.marks { i / points_per_patch == patch or b.marks[i] == mark }
  proved require every step in steps { step is not :next_wall(_) }
  claim result

  a.apply(:touch_up(patch))
  b.apply(:touch_up(patch))
  no_steps_give_the_design_away(edit a, edit b, steps)
}
