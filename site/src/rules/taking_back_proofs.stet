// Proves what taking back a Step Back does. These functions are never run.
import ./practice { Practice, Step }
import ./score { average_miss }
import ./wall { PatchIndex, point_count }

// She steps back, selects any patches, and presses Undo. All is then as it was, so she carries on
// as though she hadn't. Only a first try differs, since it has been recorded and is now a retry.
pub fn undo_takes_back_a_step_back(
  edit practice: Practice,
  selected: [PatchIndex],
) -> ProofOnly<Bool> {
  proved require practice.stage is :first_try | :retry
  proved require practice.marks.size + practice.later_marks.size == point_count
  claim result

  before = copy practice
  practice.apply(:step_back)
  revealed = copy practice
  for patch in selected {
    invariant has_same_work(practice, revealed) and practice.stage == revealed.stage
    invariant practice.level == revealed.level and practice.logbook == revealed.logbook
    invariant practice.stepped_back_from == before.patch

    practice.apply(:go_to(patch))
  }

  practice.apply(:undo)
  proof_only(is_back_at(practice, before))
}

spec fn is_back_at(practice: Practice, before: Practice) -> Bool {
  practice.stage == :retry
    and practice.patch == before.patch
    and has_same_work(practice, before)
    and (before.stage == :first_try or practice == before)
}

spec fn has_same_work(a: Practice, b: Practice) -> Bool {
  a.wall == b.wall
    and a.wall_number == b.wall_number
    and a.wall_level == b.wall_level
    and a.drill == b.drill
    and a.marks == b.marks
    and a.later_marks == b.later_marks
    and a.moves == b.moves
    and a.settled_moves == b.settled_moves
    and a.touch_up == b.touch_up
}

// Whatever answer is showing, even from an older save, Undo and Step Back bring back the same
// marks, average and strays.
pub fn stepping_back_again_gives_the_same_result(edit practice: Practice) -> ProofOnly<Bool> {
  proved require practice.stage.is_stepped_back
  claim result
  claim average_miss(practice.wall.points, practice.marks)
    == average_miss(old practice.wall.points, old practice.marks)
  claim practice.shown_strays() == (old practice).shown_strays()

  before = copy practice
  practice.apply(:undo)
  practice.apply(:step_back)
  proof_only(practice.stage.is_stepped_back and practice.marks == before.marks)
}

// Once she has seen a wall's answer, nothing that she does on it wins or costs her a level, or
// changes her logbook.
pub fn a_look_at_the_answer_never_pays(edit practice: Practice, steps: [Step]) -> ProofOnly<Bool> {
  proved require practice.stage.is_stepped_back
  proved require every step in steps { step is not :next_wall(_) }
  claim result

  before = copy practice
  for step in steps {
    // The wall never becomes a first try again, and only a first try changes her record.
    invariant practice.stage != :first_try
    invariant practice.level == before.level and practice.logbook == before.logbook

    practice.apply(step)
  }

  proof_only(practice.level == before.level and practice.logbook == before.logbook)
}
