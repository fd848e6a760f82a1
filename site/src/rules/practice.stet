// A learner's whole progress. Other files can read it, but can change it only by `Practice.apply`
// and `taken_as_revealed`, so the claims on those hold whatever the page does.
import json { Json }
import ./builder { build_wall }
import ./designs { Design }
import ./geometry { Point, reach }
import ./levels { Level, standard_at, top_level }
import ./logbook { Entry, next_drill }
import ./promises { is_as_promised }
import ./review { Weakness, review_marks, weakness_of }
import ./score { average_miss, patch_miss, worst_mark }
import ./strays { Stray, find_strays, is_stray }
import ./wall {
  PatchIndex, Wall, end_index_of, first_index_of, patch_count, patch_of, point_count,
  points_per_patch,
}

// The logbook drops its oldest walls beyond this, so that it stays quick to save.
pub const logbook_limit = 24

// A wall goes from `first_try` to `first_look`, and then back and forth between the other two. A
// touch-up is a retry of one patch, and a Step Back that's taken back leads to a retry too. A try
// `counts` if it's the one that her level and logbook go by.
pub table Stage | is_stepped_back: Bool | counts: Bool {
  first_try     | false                 | true
  first_look    | true                  | true
  retry         | false                 | false
  later_look    | true                  | false
}

pub type Step =
  | mark(index: Int, point: Point)
  | undo
  | go_to(PatchIndex)
  | step_back
  | retry
  | touch_up(PatchIndex)
  | next_wall(seed: Int)

// The mark at `index` was moved away from `from`, while the wall had `mark_count` marks.
pub data Move { index: Int, from: Point, mark_count: Int } where 0 <= index < mark_count

// The wiped marks aren't kept, but only their average miss.
pub data TouchUp { patch: PatchIndex, miss_before: Int }

pub type Practice {
  pub readonly level: Level = 1,
  pub readonly logbook: List<Entry> = [],

  // The wall, and what it was built for. It keeps its own level after she has gone up from it.
  pub readonly wall: Wall,
  pub readonly wall_number: Int = 1,
  pub readonly wall_level: Level = 1,
  pub readonly drill: Weakness? = none,

  pub readonly stage: Stage = :first_try,
  pub readonly patch: PatchIndex = 0,
  pub readonly marks: List<Point> = [],

  // This try's moves that haven't been undone, oldest first. Placings need no record, since marks
  // are placed in order. The first `settled_moves` came before an Undo, so nothing is added to
  // them.
  pub readonly moves: List<Move> = [],
  pub readonly settled_moves: Int = 0,

  // The touch-up that's under way, or whose answer shows. While she works on it, the later patches'
  // marks are set aside, so that its own are placed and undone at the end of `marks` like any
  // others.
  pub readonly touch_up: TouchUp? = none,
  pub readonly later_marks: List<Point> = [],

  // While the answer shows, the patch that she stepped back from. Older saves don't say.
  pub readonly stepped_back_from: PatchIndex? = none,
}
  claim @marks.size <= point_count
  claim if @stage.is_stepped_back { @marks.size == point_count }
  claim @patch * points_per_patch <= @marks.size
  claim 0 <= @settled_moves <= @moves.size
  claim every i in 1..@moves.size { @moves[i - 1].mark_count <= @moves[i].mark_count }
  claim if @moves.last() is some(move) { move.mark_count <= @marks.size }
  claim if @touch_up is not none { @stage is :retry | :later_look }
  claim if @touch_up is some(touch_up) {
    every move in @moves {
      move.index >= touch_up.patch * points_per_patch
        and move.mark_count <= (touch_up.patch + 1) * points_per_patch
    }
  }
  claim if @touch_up is some(touch_up) and not @stage.is_stepped_back {
    @patch == touch_up.patch
      and @marks.size <= (@patch + 1) * points_per_patch
      and @later_marks.size == point_count - (@patch + 1) * points_per_patch
  } else {
    @later_marks.is_empty()
  }
  claim @stage.is_stepped_back or @stepped_back_from is none

pub Practice is Json

pub fn Practice.new(seed: Int) -> Practice {
  claim result.level == 1 and result.logbook.is_empty()
  claim result.is_untouched() and result.is_built_from(seed) and result.wall_level == 1

  Practice { wall: build_wall(seed, Design.all[0], 1, none) }
}

fn design_after(design: Design) -> Design { Design.all[(Int(design) + 1) % Design.all.size] }

spec fn Practice.is_untouched(self) -> Bool {
  @stage == :first_try and @patch == 0 and @marks.is_empty() and @moves.is_empty()
}

// Whether the wall is the one that this seed gives for the level and the drill on its label.
spec fn Practice.is_built_from(self, seed: Int) -> Bool {
  @wall == build_wall(seed, @wall.motif.design, @wall_level, @drill)
}

pub fn Practice.is_in_patch(self, index: Int) -> Bool {
  first_index_of(@patch) <= index < end_index_of(@patch)
}

pub fn Practice.is_touching_up(self) -> Bool {
  @touch_up is not none and not @stage.is_stepped_back
}

pub fn Practice.mark_count(self) -> Int { @marks.size + @later_marks.size }

// The index of the point to place now, or none if this patch has all its marks.
pub fn Practice.next_point(self) -> Int? {
  if @is_in_patch(@marks.size) { @marks.size } else { none }
}

pub fn Practice.can_mark(self, index: Int, point: Point) -> Bool {
  not @stage.is_stepped_back
    and @is_in_patch(index)
    and index <= @marks.size
    and @wall.patches[@patch].has(point)
}

pub fn Practice.can_undo(self) -> Bool {
  kept = if @is_touching_up() { first_index_of(@patch) } else { 0 }
  @stage.is_stepped_back or @marks.size > kept
}

pub fn Practice.can_go_to(self, patch: Int) -> Bool {
  if @is_touching_up() { return patch == @patch }
  0 <= patch < patch_count and first_index_of(patch) <= @marks.size
}

pub fn Practice.can_step_back(self) -> Bool {
  not @stage.is_stepped_back and @mark_count() == point_count
}

// Strays are part of the answer, so there are none to show while that's hidden.
pub fn Practice.shown_strays(self) -> List<Stray> {
  claim every i in 0..point_count {
    result.any(stray => stray.index == i)
      == (@stage.is_stepped_back and is_stray(@wall.points[i], @marks[i], @wall_level))
  }

  if @stage.is_stepped_back { find_strays(@wall.points, @marks, @wall_level) } else { [] }
}

// The logbook as she's shown it. An entry from before strays counted can be given its number only
// while she's on its wall, since the logbook doesn't keep the true points.
pub fn Practice.shown_logbook(self) -> List<Entry> {
  claim result.size == @logbook.size
  claim every i, entry in @logbook {
    if entry.strays is none
        and i == @logbook.size - 1
        and entry.number == @wall_number
        and @stage != :first_try {
      result[i].strays == find_strays(@wall.points, entry.marks, entry.level).size
        and Entry { ..result[i], strays: none } == entry
    } else {
      result[i] == entry
    }
  }

  var entries = @logbook
  if @stage != :first_try
      and edit entries.last() is some(entry)
      and entry.number == @wall_number
      and entry.strays is none {
    entry.strays = find_strays(@wall.points, entry.marks, entry.level).size
  }

  entries
}

// For a wall whose answer she may have seen. A first try goes on as a retry, with no result.
pub fn Practice.taken_as_revealed(self) -> Practice {
  claim result.stage != :first_try and (@stage == :first_try or result.stage == @stage)
  claim result.stage.is_stepped_back == @stage.is_stepped_back
  claim identical(result, Practice { ..self, stage: result.stage })

  Practice { ..self, stage: if @stage == :first_try { :retry } else { @stage } }
}

// A step that isn't possible now does nothing.
pub fn Practice.apply(edit self, step: Step) {
  spec is_first_reveal =
    step is :step_back and old @stage == :first_try and old @marks.size == point_count
  spec was_full = old @marks.size + old @later_marks.size == point_count
  spec was_touching_up = old @stage == :retry and old @touch_up is not none
  spec is_taking_back = step is :undo and old @stage.is_stepped_back

  // The level goes up by one for a first try that passes, and nothing else changes it.
  spec has_earned_level = is_first_reveal and (old self).is_good_enough()
  claim @level == if has_earned_level { min(old @level + 1, top_level) } else { old @level }

  // She never goes up with a mark that's over 27 cm off, whatever the level and the other marks.
  claim if @level > old @level {
    every i, mark in @marks { @wall.points[i].distance_to(mark) <= 270 }
  }

  // A first Step Back adds this wall to the logbook. Next wall keeps that just as she was shown it,
  // and nothing else changes it.
  claim if is_first_reveal {
    @logbook.last() is some(entry)
      and @is_recorded_by(entry)
      and @logbook[..@logbook.size - 1] == with_room_for_one(old @logbook)
  } else if step is :next_wall(_) and old @stage.is_stepped_back {
    @logbook == (old self).shown_logbook()
  } else {
    @logbook == old @logbook
  }

  // Having seen the answer never helps: her level and her record of habits stay as they were.
  claim if old @stage != :first_try {
    @level == old @level and @shown_logbook() == (old self).shown_logbook()
  }

  // A wall that has been revealed stays so, until it's replaced by a first try at another design.
  claim if step is :next_wall(_) and old @stage.is_stepped_back {
    @wall_number == old @wall_number + 1
      and @wall.motif.design != old @wall.motif.design
      and @is_untouched()
  } else {
    @wall == old @wall
      and @wall_number == old @wall_number
      and @wall_level == old @wall_level
      and @drill == old @drill
      and (old @stage == :first_try or @stage != :first_try)
  }

  // The next wall is labeled with her level and the logbook's drill, and is built from those.
  claim if step is :next_wall(seed) and old @stage.is_stepped_back {
    @wall_level == @level and @drill == next_drill(@logbook) and @is_built_from(seed)
  }

  // She's never told of a drill that the wall doesn't have.
  claim if @wall != old @wall { is_as_promised(@wall, @drill) }

  // Only Step Back shows the true line, and no mark can move while it shows.
  claim if @stage.is_stepped_back {
    (old @stage.is_stepped_back or step is :step_back) and @marks == old @marks + old @later_marks
  }

  claim if step is :step_back and was_full { @stage.is_stepped_back }

  // The verdict goes by the stage to say whether this try counted.
  claim if step is :step_back and was_full {
    (@stage == :first_look) == (old @stage is :first_try | :first_look)
  }

  // Step Back selects the patch with the largest miss, or keeps the one that she touched up.
  claim if step is :step_back and @stage != old @stage {
    @patch
      == if was_touching_up {
        old @patch
      } else {
        worst_mark(@wall.points, @marks) / points_per_patch
      }
  }

  // A mark goes exactly where she puts it, anywhere within reach, and the others stay put.
  claim if step is :mark(index, point) {
    if (old self).is_open_to(index, point) {
      @marks.size == max(old @marks.size, index + 1)
        and @marks[index] == point
        and every i, mark in old @marks { i == index or @marks[i] == mark }
    } else {
      @marks == old @marks
    }
  }

  // Undo puts back the latest move, unless she has placed a mark since, which it takes off instead.
  // The lift goes to that mark. It goes back no further than the start of a try or a touch-up.
  spec marks_at_start = if old @touch_up is none { 0 } else { old @patch * points_per_patch }
  claim if step is :undo and not is_taking_back {
    if old @marks.size == marks_at_start {
      identical(self, old self)
    } else if (old @moves).last() is some(move) and move.mark_count == old @marks.size {
      @marks.size == old @marks.size
        and every i, mark in old @marks {
          @marks[i] == if i == move.index { move.from } else { mark }
        }
        and @moves == (old @moves)[..old @moves.size - 1]
        and @patch == move.index / points_per_patch
    } else {
      @marks == (old @marks)[..old @marks.size - 1]
        and @moves == old @moves
        and @patch == @marks.size / points_per_patch
    }
  }

  // While the answer shows, Undo hides it, and moves and loses no mark. The lift goes back to the
  // patch that she touched up or stepped back from, and stays put if the save doesn't say.
  claim if is_taking_back {
    @stage == :retry
      and @marks + @later_marks == old @marks
      and @moves == old @moves
      and @settled_moves == old @settled_moves
      and @patch == (@touch_up?.patch else old @stepped_back_from else old @patch)
  }

  // A move is over once she undoes a placing or a move, places a mark or starts on another.
  claim if not is_taking_back and (step is :undo or @marks.size != old @marks.size) {
    every index: Int { @move_under_way(index) is none }
  }

  claim if step is :mark(moved, _)
      and @marks != old @marks
      and (old self).move_under_way(moved) is none {
    every index: Int { index == moved or @move_under_way(index) is none }
  }

  // The lift goes to any patch once the earlier ones are done, however well, and moves no mark.
  // In a touch-up, it stays where it is.
  claim if step is :go_to(patch) {
    @marks == old @marks
      and @patch
        == if @marks.size >= patch * points_per_patch and not was_touching_up {
          patch
        } else {
          old @patch
        }
  }

  // A retry keeps none of her marks, so it can't tell her which were good.
  claim if step is :retry and old @stage.is_stepped_back {
    @stage == :retry
      and @patch == 0
      and @marks.is_empty()
      and @moves.is_empty()
      and @touch_up is none
  }

  // A touch-up hides the answer, and wipes just its own patch's marks.
  claim if step is :touch_up(patch) and old @stage.is_stepped_back {
    @stage == :retry
      and @patch == patch
      and @marks == (old @marks)[..patch * points_per_patch]
      and @later_marks == (old @marks)[(patch + 1) * points_per_patch..]
      and @moves.is_empty()
      and @touch_up?.miss_before == patch_miss(@wall.points, old @marks, patch)
  }

  // The steps have no other effects.
  claim if step is :mark(_, _) | :undo | :go_to(_) and not is_taking_back {
    @stage == old @stage
      and @later_marks == old @later_marks
      and @stepped_back_from == old @stepped_back_from
  }

  claim if step is :mark(_, _) | :undo | :go_to(_) | :step_back { @touch_up == old @touch_up }
  claim if step is :mark(_, _) { @patch == old @patch }
  claim if step is :go_to(_) {
    @moves == old @moves and @settled_moves == old @settled_moves
  }

  claim if step is :step_back and (old @stage.is_stepped_back or not was_full) {
    identical(self, old self)
  }

  claim if step is :retry | :touch_up(_) | :next_wall(_) and not old @stage.is_stepped_back {
    identical(self, old self)
  }

  match step {
    :mark(index, point) => if @can_mark(index, point) {
      if index == @marks.size { @marks.push(point) } else { @move_mark(index, point) }
    }
    :undo => if @stage.is_stepped_back { @undo_step_back() } else if @can_undo() { @undo() }
    :go_to(patch) => if @can_go_to(patch) { @patch = patch }
    :step_back => if @can_step_back() { @step_back() }
    :retry => if @stage.is_stepped_back { @begin_try(:retry) }
    :touch_up(patch) => if @stage.is_stepped_back { @begin_touch_up(patch) }
    :next_wall(seed) => if @stage.is_stepped_back { @replace_wall(seed) }
  }
}

// When a mark has to be taken. This doesn't call `can_mark`, so that it can't share a mistake.
spec fn Practice.is_open_to(self, index: Int, point: Point) -> Bool {
  patch = @wall.patches[@patch]
  @stage is :first_try | :retry
    and 0 <= index <= @marks.size
    and index / points_per_patch == @patch
    and patch.left <= point.x <= patch.left + reach
    and patch.top <= point.y <= patch.top + reach
}

spec fn Practice.is_good_enough(self) -> Bool {
  @marks.size == point_count
    and average_miss(@wall.points, @marks) <= standard_at(@wall_level).allowance
    and every i, mark in @marks { not is_stray(@wall.points[i], mark, @wall_level) }
}

spec fn Practice.is_recorded_by(self, entry: Entry) -> Bool {
  @marks.size == point_count
    and entry.number == @wall_number
    and entry.level == @wall_level
    and entry.motif == @wall.motif
    and entry.marks == @marks
    and entry.average_miss == average_miss(@wall.points, @marks)
    and entry.weaknesses == review_marks(@wall, @marks, @wall_level).findings.map(weakness_of)
    and entry.strays == find_strays(@wall.points, @marks, @wall_level).size
    and entry.has_passed() == @is_good_enough()
}

spec fn with_room_for_one(logbook: [Entry]) -> [Entry] {
  if logbook.size < logbook_limit { logbook } else { logbook[1..] }
}

// Her latest change, if that was a move.
fn Practice.latest_move(self) -> Move? {
  move = try @moves.last()
  if move.mark_count == @marks.size { move } else { none }
}

// The move that she would be carrying on, if she moved this mark now.
pub fn Practice.move_under_way(self, index: Int) -> Move? {
  move = try @latest_move()
  if move.index == index and @moves.size > @settled_moves { move } else { none }
}

fn Practice.move_mark(edit self, index: Int, point: Point) {
  require not @stage.is_stepped_back and 0 <= index < @marks.size and @is_in_patch(index)

  if @move_under_way(index) is some(move) {
    if point == move.from { @moves.pop() }
  } else if point != @marks[index] {
    @moves.push(Move { index, from: @marks[index], mark_count: @marks.size })
  }

  @marks[index] = point
}

fn Practice.undo(edit self) {
  require not @stage.is_stepped_back and @can_undo()

  if @latest_move() is some(move) {
    @marks[move.index] = move.from
    @patch = patch_of(move.index)
    @moves.pop()
  } else {
    @marks.pop()
    @patch = patch_of(@marks.size)
  }

  @settled_moves = @moves.size
}

fn Practice.step_back(edit self) {
  require @can_step_back()

  if @stage == :first_try { @record_first_try() }
  @stage = if @stage == :first_try { :first_look } else { :later_look }
  (@marks, @later_marks) = (@marks + @later_marks, [])
  @stepped_back_from = @patch
  if @touch_up is none { @patch = patch_of(worst_mark(@wall.points, @marks)) }
}

// She has seen the answer, so even a first try goes on as a retry, and its result stands.
fn Practice.undo_step_back(edit self) {
  require @stage.is_stepped_back

  if @touch_up is some(touch_up) {
    @patch = touch_up.patch
    @later_marks = @marks[end_index_of(@patch)..]
    @marks.truncate(end_index_of(@patch))
  } else if @stepped_back_from is some(patch) {
    @patch = patch
  }

  (@stage, @stepped_back_from) = (:retry, none)
}

fn Practice.begin_try(edit self, stage: Stage) {
  require not stage.is_stepped_back

  (@stage, @patch, @marks, @moves, @settled_moves) = (stage, 0, [], [], 0)
  (@touch_up, @later_marks, @stepped_back_from) = (none, [], none)
}

fn Practice.begin_touch_up(edit self, patch: PatchIndex) {
  require @stage.is_stepped_back

  @touch_up = TouchUp { patch, miss_before: patch_miss(@wall.points, @marks, patch) }
  @later_marks = @marks[end_index_of(patch)..]
  @marks.truncate(first_index_of(patch))
  (@stage, @patch, @moves, @settled_moves, @stepped_back_from) = (:retry, patch, [], 0, none)
}

fn Practice.record_first_try(edit self) {
  require @marks.size == point_count

  entry = Entry {
    number: @wall_number,
    level: @wall_level,
    motif: @wall.motif,
    marks: @marks,
    average_miss: average_miss(@wall.points, @marks),
    weaknesses: review_marks(@wall, @marks, @wall_level).findings.map(weakness_of),
    strays: find_strays(@wall.points, @marks, @wall_level).size,
    allows_strays: false,
  }

  prove @is_recorded_by(entry)  // Without this, the proof of `apply` takes a long search.
  if entry.has_passed() and @level < top_level { @level += 1 }
  if @logbook.size >= logbook_limit { @logbook.remove(0) }
  @logbook.push(entry)
}

fn Practice.replace_wall(edit self, seed: Int) {
  @logbook = @shown_logbook()
  @wall_number += 1
  @wall_level = @level
  @drill = next_drill(@logbook)
  @wall = build_wall(seed, design_after(@wall.motif.design), @level, @drill)
  @begin_try(:first_try)
}
