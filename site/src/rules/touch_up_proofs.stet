// Proves what a whole touch-up can change. This function is never run.
import ./practice { Practice, Step }
import ./score { patch_miss }
import ./wall { PatchIndex, point_count, points_per_patch }

// She touches up a patch, and takes any steps at all, until she leaves its answer by Retry, Touch
// up or Next wall. So she may step back, select other patches and take that back, any number of
// times.
pub fn a_touch_up_changes_only_its_patch(
  edit practice: Practice,
  patch: PatchIndex,
  steps: [Step],
) -> ProofOnly<Bool> {
  proved require practice.stage.is_stepped_back
  claim result

  before = copy practice
  practice.apply(:touch_up(patch))
  for step in steps {
    // This holds after every step, and not only at the end.
    invariant is_touch_up_of(practice, before, patch)

    if practice.stage.is_stepped_back and step is :retry | :touch_up(_) | :next_wall(_) { break }
    practice.apply(step)
  }

  proof_only(is_touch_up_of(practice, before, patch))
}

spec fn is_touch_up_of(practice: Practice, before: Practice, patch: PatchIndex) -> Bool {
  (from, to) = (patch * points_per_patch, (patch + 1) * points_per_patch)
  later_marks = if practice.stage.is_stepped_back {
    practice.marks[to..]
  } else {
    practice.later_marks[..]
  }

  before.marks.size == point_count
    and practice.level == before.level
    and practice.logbook == before.logbook
    and practice.wall == before.wall
    and (practice.stage.is_stepped_back or practice.patch == patch)
    and practice.marks[..from] == before.marks[..from]
    and later_marks == before.marks[to..]
    and practice.touch_up?.patch == patch
    and practice.touch_up?.miss_before == patch_miss(before.wall.points, before.marks, patch)
}
