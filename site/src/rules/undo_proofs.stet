// Proves that Undo restores what she had before a change, whatever that was. It restores her moves
// too, which are all that the next Undo goes by besides her marks. These functions are never run.
import ./geometry { Point }
import ./practice { Practice, Step }
import ./wall { points_per_patch }

spec fn is_restored(practice: Practice, before: Practice, index: Int) -> Bool {
  practice.marks == before.marks
    and practice.moves == before.moves
    and practice.patch == index / points_per_patch
}

pub fn undo_takes_back_a_placing(edit practice: Practice, point: Point) -> ProofOnly<Bool> {
  proved require practice.can_mark(practice.marks.size, point)
  claim result

  before = copy practice
  practice.apply(:mark(before.marks.size, point))
  practice.apply(:undo)
  proof_only(is_restored(practice, before, before.marks.size))
}

// She starts on a mark, and moves it and the lift any number of times. One Undo takes all that
// back, unless the mark has ended where it began, which leaves nothing more to undo than there was.
pub fn undo_takes_back_a_move(
  edit practice: Practice,
  index: Int,
  steps: [Step],
) -> ProofOnly<Bool> {
  proved require not practice.stage.is_stepped_back and 0 <= index < practice.marks.size
  proved require practice.move_under_way(index) is none
  proved require every step in steps {
    step is :go_to(_) or (step is :mark(moved, _) and moved == index)
  }

  claim result

  before = copy practice
  for step in steps {
    invariant is_moving(practice, before, index)

    practice.apply(step)
  }

  if practice.marks == before.marks { return proof_only(practice.moves == before.moves) }
  practice.apply(:undo)
  proof_only(is_restored(practice, before, index))
}

// Only this mark has moved, and there's one more move just if it's away from where it began.
spec fn is_moving(practice: Practice, before: Practice, index: Int) -> Bool {
  practice.stage == before.stage
    and practice.settled_moves == before.settled_moves
    and 0 <= index < before.marks.size
    and practice.marks.size == before.marks.size
    and (every i, mark in before.marks { i == index or practice.marks[i] == mark })
    and if practice.marks[index] == before.marks[index] {
      practice.moves == before.moves
    } else {
      practice.move_under_way(index)?.from == before.marks[index]
        and practice.moves.size == before.moves.size + 1
        and practice.moves[..before.moves.size] == before.moves
    }
}
