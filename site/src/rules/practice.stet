// A learner's whole progress. Other files can read it, but can change it only by `Practice.apply`
// and `taken_as_revealed`, so the claims on those hold whatever the page does.
import json { Json }
import ./builder { build_wall }
import ./designs { Design }
import ./geometry { Point, reach }
import ./levels { Level, standard_at, top_level }
import ./logbook { Entry, next_drill }
import ./promises { is_as_promised }
import ./review { Weakness, review_marks, weakness_of }
import ./score { average_miss, patch_miss, worst_mark }
import ./strays { Stray, find_strays, is_stray }
import ./wall {
  PatchIndex, Wall, end_index_of, first_index_of, patch_count, patch_of, point_count,
  points_per_patch,
}

// The logbook drops its oldest walls beyond this, so that it stays quick to save.
pub const logbook_limit = 24

// A wall goes from `first_try` to `first_look`, and then back and forth between the other two. A
// touch-up is a retry of one patch, and a Step Back that's taken back leads to a retry too. A try
// `counts` if it's the one that her level and logbook go by.
pub table Stage | is_stepped_back: Bool | counts: Bool {
  first_try     | false                 | true
  first_look    | true                  | true
  retry         | false                 | false
  later_look    | true                  | false
}

pub type Step =
  | mark(index: Int, point: Point)
  | undo
  | go_to(PatchIndex)
  | step_back
  | retry
  | touch_up(PatchIndex)
  | next_wall(seed: Int)

// The mark at `index` was moved away from `from`, while the wall had `mark_count` marks.
pub data Move { index: Int, from: Point, mark_count: Int } where 0 <= index < mark_count

// The wiped marks aren't kept, but only their average miss.
pub data TouchUp { patch: PatchIndex, miss_before: Int }

pub type Practice {
  pub readonly level: Level = 1,
  pub readonly logbook: List<Entry> = [],

  // The wall, and what it was built for. It keeps its own level after she has gone up from it.
  pub readonly wall: Wall,
  pub readonly wall_number: Int = 1,
  pub readonly wall_level: Level = 1,
  pub readonly drill: Weakness? = none,

  pub readonly stage: Stage = :first_try,
  pub readonly patch: PatchIndex = 0,
  pub readonly marks: List<Point> = [],

  // This try's moves that haven't been undone, oldest first. Placings need no record, since marks
  // are placed in order. The first `settled_moves` came before an Undo, so nothing is added to
  // them.
  pub readonly moves: List<Move> = [],
  pub readonly settled_moves: Int = 0,

  // The touch-up that's under way, or whose answer shows. While she works on it, the later patches'
  // marks are set aside, so that its own are placed and undone at the end of `marks` like any
  // others.
  pub readonly touch_up: TouchUp? = none,
  pub readonly later_marks: List<Point> = [],

  // While the answer shows, the patch that she stepped back from. Older saves don't say.
  pub readonly stepped_back_from: PatchIndex? = none,
}
  claim @marks.size <= point_count
  claim if @stage.is_stepped_back { @marks.size == point_count }
  claim marks_before(@patch) <= @marks.size
  claim 0 <= @settled_moves <= @moves.size
  claim every i in 1..@moves.size { @moves[i - 1].mark_count <= @moves[i].mark_count }
  claim if @moves.last() is some(move) { move.mark_count <= @marks.size }
  claim if @touch_up is not none { @stage is :retry | :later_look }
  claim if @touch_up is some(touch_up) {
    every move in @moves {
      move.index >= marks_before(touch_up.patch)
        and move.mark_count <= marks_through(touch_up.patch)
    }
  }
  claim if @touch_up is some(touch_up) and not @stage.is_stepped_back {
    @patch == touch_up.patch
      and @marks.size <= marks_through(@patch)
      and @later_marks.size == point_count - marks_through(@patch)
  } else {
    @later_marks.is_empty()
  }
  claim @stage.is_stepped_back or @stepped_back_from is none

pub Practice is Json

pub fn Practice.new(seed: Int) -> Practice {
  claim result.level == 1 and result.logbook.is_empty()
  claim result.is_untouched() and result.is_built_from(seed) and result.wall_level == 1

  Practice { wall: build_wall(seed, Design.all[0], 1, none) }
}

spec fn Practice.is_untouched(self) -> Bool {
  @stage == :first_try and @patch == 0 and @marks.is_empty() and @moves.is_empty()
}

// Whether the wall is the one that this seed gives for the level and the drill on its label.
spec fn Practice.is_built_from(self, seed: Int) -> Bool {
  @wall == build_wall(seed, @wall.motif.design, @wall_level, @drill)
}

pub fn Practice.is_in_patch(self, index: Int) -> Bool {
  first_index_of(@patch) <= index < end_index_of(@patch)
}

pub fn Practice.is_touching_up(self) -> Bool {
  @touch_up is not none and not @stage.is_stepped_back
}

pub fn Practice.mark_count(self) -> Int { @marks.size + @later_marks.size }

// The index of the point to place now, or none if this patch has all its marks.
pub fn Practice.next_point(self) -> Int? {
  if @is_in_patch(@marks.size) { @marks.size } else { none }
}

// Strays are part of the answer, so there are none to show while that's hidden.
pub fn Practice.shown_strays(self) -> List<Stray> {
  claim every i in 0..point_count {
    result.any(stray => stray.index == i)
      == (@stage.is_stepped_back and is_stray(@wall.points[i], @marks[i], @wall_level))
  }

  if @stage.is_stepped_back { find_strays(@wall.points, @marks, @wall_level) } else { [] }
}

// The logbook as she's shown it. An entry from before strays counted can be given its number only
// while she's on its wall, since the logbook doesn't keep the true points.
pub fn Practice.shown_logbook(self) -> List<Entry> {
  claim result.size == @logbook.size
  claim every i, entry in @logbook {
    if entry.strays is none
        and i == @logbook.size - 1
        and entry.number == @wall_number
        and @stage != :first_try {
      result[i].strays == find_strays(@wall.points, entry.marks, entry.level).size
        and Entry { ..result[i], strays: none } == entry
    } else {
      result[i] == entry
    }
  }

  var entries = @logbook
  if @stage != :first_try
      and edit entries.last() is some(entry)
      and entry.number == @wall_number
      and entry.strays is none {
    entry.strays = find_strays(@wall.points, entry.marks, entry.level).size
  }

  entries
}

// For a wall whose answer she may have seen. A first try goes on as a retry, with no result.
pub fn Practice.taken_as_revealed(self) -> Practice {
  claim result.stage != :first_try and (@stage == :first_try or result.stage == @stage)
  claim result.stage.is_stepped_back == @stage.is_stepped_back
  claim identical(result, Practice { ..self, stage: result.stage })

  Practice { ..self, stage: if @stage == :first_try { :retry } else { @stage } }
}

// A step that isn't possible now does nothing.
pub fn Practice.apply(edit self, step: Step) {
  // Each step's own rules are in its section below, just ahead of its code.
  claim if step is :mark(index, point) { obeys_mark(old self, self, index, point) }
  claim if step is :undo { obeys_undo(old self, self) }
  claim if step is :go_to(patch) { obeys_go_to(old self, self, patch) }
  claim if step is :step_back { obeys_step_back(old self, self) }
  claim if step is :retry { obeys_retry(old self, self) }
  claim if step is :touch_up(patch) { obeys_touch_up(old self, self, patch) }
  claim if step is :next_wall(seed) { obeys_next_wall(old self, self, seed) }

  // The rest are about harm that no step may do.

  // Only Step Back shows the true line, and no mark can move while it shows.
  claim if @stage.is_stepped_back {
    (old @stage.is_stepped_back or step is :step_back) and @marks == old @marks + old @later_marks
  }

  // Having seen the answer never helps: her level and her record of habits stay as they were, and
  // her next first try is at another design.
  claim if old @stage != :first_try {
    @level == old @level
      and @shown_logbook() == (old self).shown_logbook()
      and (@stage != :first_try or @wall.motif.design != old @wall.motif.design)
  }

  // She never goes up with a mark that's over 27 cm off, whatever the level and the other marks.
  claim if @level > old @level {
    every i, mark in @marks { @wall.points[i].distance_to(mark) <= 270 }
  }

  // She's never told of a drill that the wall doesn't have.
  claim if @wall != old @wall { is_as_promised(@wall, @drill) }

  match step {
    :mark(index, point) => @mark(index, point)
    :undo => @undo()
    :go_to(patch) => @go_to(patch)
    :step_back => @step_back()
    :retry => @retry()
    :touch_up(patch) => @begin_touch_up(patch)
    :next_wall(seed) => @next_wall(seed)
  }
}

// This file's claims count marks with these, and its code with those in wall.stet, so that the two
// can't share a mistake.
spec fn marks_before(patch: Int) -> Int { patch * points_per_patch }
spec fn marks_through(patch: Int) -> Int { (patch + 1) * points_per_patch }
spec fn patch_holding(index: Int) -> Int { index / points_per_patch }

// ---- Making or moving a mark ----

spec fn obeys_mark(before: Practice, after: Practice, index: Int, point: Point) -> Bool {
  if not before.is_open_to(index, point) { return identical(after, before) }

  // It goes exactly where she puts it, and the others stay put.
  is_in_place = after.marks.size == max(before.marks.size, index + 1)
    and after.marks[index] == point
    and every i, mark in before.marks { i == index or after.marks[i] == mark }

  // A move is over once she places a mark, or starts on another.
  has_ended_moves = if index == before.marks.size {
    after.has_no_move_under_way()
  } else if after.marks != before.marks and before.move_under_way(index) is none {
    every other: Int { other == index or after.move_under_way(other) is none }
  } else {
    true
  }

  is_in_place
    and has_ended_moves
    and identical(after, Practice { ..before, marks: after.marks, moves: after.moves })
}

// When a mark has to be taken. This doesn't call `can_mark`, so that it can't share a mistake.
spec fn Practice.is_open_to(self, index: Int, point: Point) -> Bool {
  patch = @wall.patches[@patch]
  @stage is :first_try | :retry
    and 0 <= index <= @marks.size
    and index / points_per_patch == @patch
    and patch.left <= point.x <= patch.left + reach
    and patch.top <= point.y <= patch.top + reach
}

spec fn Practice.has_no_move_under_way(self) -> Bool {
  every index: Int { @move_under_way(index) is none }
}

pub fn Practice.can_mark(self, index: Int, point: Point) -> Bool {
  not @stage.is_stepped_back
    and @is_in_patch(index)
    and index <= @marks.size
    and @wall.patches[@patch].has(point)
}

fn Practice.mark(edit self, index: Int, point: Point) {
  if not @can_mark(index, point) { return }

  if index == @marks.size { @marks.push(point) } else { @move_mark(index, point) }
}

fn Practice.move_mark(edit self, index: Int, point: Point) {
  require not @stage.is_stepped_back and 0 <= index < @marks.size and @is_in_patch(index)

  if @move_under_way(index) is some(move) {
    if point == move.from { @moves.pop() }
  } else if point != @marks[index] {
    @moves.push(Move { index, from: @marks[index], mark_count: @marks.size })
  }

  @marks[index] = point
}

// Her latest change, if that was a move.
fn Practice.latest_move(self) -> Move? {
  move = try @moves.last()
  if move.mark_count == @marks.size { move } else { none }
}

// The move that she would be carrying on, if she moved this mark now.
pub fn Practice.move_under_way(self, index: Int) -> Move? {
  move = try @latest_move()
  if move.index == index and @moves.size > @settled_moves { move } else { none }
}

// ---- Undo ----

spec fn obeys_undo(before: Practice, after: Practice) -> Bool {
  if before.stage.is_stepped_back { return takes_back_step_back(before, after) }

  // It goes back no further than the start of a try or a touch-up.
  marks_at_start = if before.touch_up is none { 0 } else { marks_before(before.patch) }
  if before.marks.size == marks_at_start { return identical(after, before) }

  keeps_the_rest = identical(after, Practice {
    ..before,
    patch: after.patch,
    marks: after.marks,
    moves: after.moves,
    settled_moves: after.settled_moves,
  })

  takes_back_change(before, after) and after.has_no_move_under_way() and keeps_the_rest
}

// Her latest move is put back, unless she has placed a mark since, which is taken off instead. The
// lift goes to that mark.
spec fn takes_back_change(before: Practice, after: Practice) -> Bool {
  if before.moves.last() is some(move) and move.mark_count == before.marks.size {
    after.marks.size == before.marks.size
      and every i, mark in before.marks {
        after.marks[i] == if i == move.index { move.from } else { mark }
      }
      and after.moves == before.moves[..before.moves.size - 1]
      and after.patch == patch_holding(move.index)
  } else {
    after.marks == before.marks[..before.marks.size - 1]
      and after.moves == before.moves
      and after.patch == patch_holding(after.marks.size)
  }
}

// The answer is hidden, and no mark is moved or lost. The lift goes back to the patch that she
// touched up or stepped back from, and stays put if the save doesn't say.
spec fn takes_back_step_back(before: Practice, after: Practice) -> Bool {
  after.marks + after.later_marks == before.marks and identical(after, Practice {
    ..before,
    stage: :retry,
    patch: before.touch_up?.patch else before.stepped_back_from else before.patch,
    marks: after.marks,
    later_marks: after.later_marks,
    stepped_back_from: none,
  })
}

pub fn Practice.can_undo(self) -> Bool {
  kept = if @is_touching_up() { first_index_of(@patch) } else { 0 }
  @stage.is_stepped_back or @marks.size > kept
}

fn Practice.undo(edit self) {
  if @stage.is_stepped_back { @undo_step_back() } else if @can_undo() { @undo_change() }
}

fn Practice.undo_change(edit self) {
  require not @stage.is_stepped_back and @can_undo()

  if @latest_move() is some(move) {
    @marks[move.index] = move.from
    @patch = patch_of(move.index)
    @moves.pop()
  } else {
    @marks.pop()
    @patch = patch_of(@marks.size)
  }

  @settled_moves = @moves.size
}

// She has seen the answer, so even a first try goes on as a retry, and its result stands.
fn Practice.undo_step_back(edit self) {
  require @stage.is_stepped_back

  if @touch_up is some(touch_up) {
    @patch = touch_up.patch
    @later_marks = @marks[end_index_of(@patch)..]
    @marks.truncate(end_index_of(@patch))
  } else if @stepped_back_from is some(patch) {
    @patch = patch
  }

  (@stage, @stepped_back_from) = (:retry, none)
}

// ---- Moving the lift ----

// It goes to any patch once the earlier ones are done, however well. In a touch-up, it stays where
// it is.
spec fn obeys_go_to(before: Practice, after: Practice, patch: PatchIndex) -> Bool {
  is_held = before.stage == :retry and before.touch_up is not none
  if is_held or before.marks.size < marks_before(patch) { return identical(after, before) }

  identical(after, Practice { ..before, patch })
}

pub fn Practice.can_go_to(self, patch: Int) -> Bool {
  if @is_touching_up() { return patch == @patch }
  0 <= patch < patch_count and first_index_of(patch) <= @marks.size
}

fn Practice.go_to(edit self, patch: PatchIndex) {
  if @can_go_to(patch) { @patch = patch }
}

// ---- Step Back ----

spec fn obeys_step_back(before: Practice, after: Practice) -> Bool {
  is_full = before.marks.size + before.later_marks.size == point_count
  if before.stage.is_stepped_back or not is_full { return identical(after, before) }

  // Only a first try counts, and the verdict goes by the stage to say so.
  is_judged = if before.stage == :first_try {
    after.stage == :first_look and records_first_try(before, after)
  } else {
    after.stage == :later_look and after.level == before.level and after.logbook == before.logbook
  }

  // It selects the patch with the largest miss, or keeps the one that she touched up.
  selected = before.touch_up?.patch else patch_holding(worst_mark(after.wall.points, after.marks))

  after.marks == before.marks + before.later_marks
    and is_judged
    and after.patch == selected
    and identical(after, Practice {
      ..before,
      level: after.level,
      logbook: after.logbook,
      stage: after.stage,
      patch: after.patch,
      marks: after.marks,
      later_marks: [],
      stepped_back_from: before.patch,
    })
}

// The wall is added to the logbook, and her level goes up by one if it passes.
spec fn records_first_try(before: Practice, after: Practice) -> Bool {
  level = if before.is_good_enough() { min(before.level + 1, top_level) } else { before.level }
  after.level == level
    and after.logbook.last() is some(entry)
    and after.is_recorded_by(entry)
    and after.logbook[..after.logbook.size - 1] == with_room_for_one(before.logbook)
}

spec fn Practice.is_good_enough(self) -> Bool {
  @marks.size == point_count
    and average_miss(@wall.points, @marks) <= standard_at(@wall_level).allowance
    and every i, mark in @marks { not is_stray(@wall.points[i], mark, @wall_level) }
}

spec fn Practice.is_recorded_by(self, entry: Entry) -> Bool {
  @marks.size == point_count
    and entry.number == @wall_number
    and entry.level == @wall_level
    and entry.motif == @wall.motif
    and entry.marks == @marks
    and entry.average_miss == average_miss(@wall.points, @marks)
    and entry.weaknesses == review_marks(@wall, @marks, @wall_level).findings.map(weakness_of)
    and entry.strays == find_strays(@wall.points, @marks, @wall_level).size
    and entry.has_passed() == @is_good_enough()
}

spec fn with_room_for_one(logbook: [Entry]) -> [Entry] {
  if logbook.size < logbook_limit { logbook } else { logbook[1..] }
}

pub fn Practice.can_step_back(self) -> Bool {
  not @stage.is_stepped_back and @mark_count() == point_count
}

fn Practice.step_back(edit self) {
  if not @can_step_back() { return }

  if @stage == :first_try { @record_first_try() }
  @stage = if @stage == :first_try { :first_look } else { :later_look }
  (@marks, @later_marks) = (@marks + @later_marks, [])
  @stepped_back_from = @patch
  if @touch_up is none { @patch = patch_of(worst_mark(@wall.points, @marks)) }
}

fn Practice.record_first_try(edit self) {
  require @marks.size == point_count

  entry = Entry {
    number: @wall_number,
    level: @wall_level,
    motif: @wall.motif,
    marks: @marks,
    average_miss: average_miss(@wall.points, @marks),
    weaknesses: review_marks(@wall, @marks, @wall_level).findings.map(weakness_of),
    strays: find_strays(@wall.points, @marks, @wall_level).size,
    allows_strays: false,
  }

  prove @is_recorded_by(entry)  // Without this, the proof of `apply` takes a long search.
  if entry.has_passed() and @level < top_level { @level += 1 }
  if @logbook.size >= logbook_limit { @logbook.remove(0) }
  @logbook.push(entry)
}

// ---- Retry ----

// It keeps none of her marks, so it can't tell her which were good.
spec fn obeys_retry(before: Practice, after: Practice) -> Bool {
  if not before.stage.is_stepped_back { return identical(after, before) }

  after.stage == :retry
    and after.patch == 0
    and after.marks.is_empty()
    and after.moves.is_empty()
    and after.touch_up is none
    and has_same_wall_and_record(before, after)
}

spec fn has_same_wall_and_record(before: Practice, after: Practice) -> Bool {
  after.wall == before.wall
    and after.wall_number == before.wall_number
    and after.wall_level == before.wall_level
    and after.drill == before.drill
    and after.level == before.level
    and after.logbook == before.logbook
}

fn Practice.retry(edit self) {
  if @stage.is_stepped_back { @begin_try(:retry) }
}

fn Practice.begin_try(edit self, stage: Stage) {
  require not stage.is_stepped_back

  (@stage, @patch, @marks, @moves, @settled_moves) = (stage, 0, [], [], 0)
  (@touch_up, @later_marks, @stepped_back_from) = (none, [], none)
}

// ---- Touch up ----

// It hides the answer, and wipes just its own patch's marks.
spec fn obeys_touch_up(before: Practice, after: Practice, patch: PatchIndex) -> Bool {
  if not before.stage.is_stepped_back { return identical(after, before) }

  after.stage == :retry
    and after.patch == patch
    and after.marks == before.marks[..marks_before(patch)]
    and after.later_marks == before.marks[marks_through(patch)..]
    and after.moves.is_empty()
    and after.touch_up?.miss_before == patch_miss(before.wall.points, before.marks, patch)
    and has_same_wall_and_record(before, after)
}

fn Practice.begin_touch_up(edit self, patch: PatchIndex) {
  if not @stage.is_stepped_back { return }

  @touch_up = TouchUp { patch, miss_before: patch_miss(@wall.points, @marks, patch) }
  @later_marks = @marks[end_index_of(patch)..]
  @marks.truncate(first_index_of(patch))
  (@stage, @patch, @moves, @settled_moves, @stepped_back_from) = (:retry, patch, [], 0, none)
}

// ---- Next wall ----

// It's a first try at another design, which is labeled with her level and the logbook's drill, and
// is built from those. Her logbook is kept just as she was shown it.
spec fn obeys_next_wall(before: Practice, after: Practice, seed: Int) -> Bool {
  if not before.stage.is_stepped_back { return identical(after, before) }

  after.is_untouched()
    and after.wall_number == before.wall_number + 1
    and after.wall.motif.design != before.wall.motif.design
    and after.wall_level == after.level
    and after.drill == next_drill(after.logbook)
    and after.is_built_from(seed)
    and after.level == before.level
    and after.logbook == before.shown_logbook()
}

fn Practice.next_wall(edit self, seed: Int) {
  if not @stage.is_stepped_back { return }

  @logbook = @shown_logbook()
  @wall_number += 1
  @wall_level = @level
  @drill = next_drill(@logbook)
  @wall = build_wall(seed, design_after(@wall.motif.design), @level, @drill)
  @begin_try(:first_try)
}

fn design_after(design: Design) -> Design { Design.all[(Int(design) + 1) % Design.all.size] }
