import json
import ./helpers { finish_wall }
import ./sample { sample_wall }

test "a first try passes at the allowance, and not a millimeter over" {
  var close = Practice(1), wide = Practice(1)
  finish_wall(edit close, 90)
  finish_wall(edit wide, 91)
  expect (close.level, wide.level) == (2, 1)

  close.apply(:step_back)
  expect close.level == 2 and close.logbook.size == 1 and close.stage == :first_look
}

test "a perfect retry changes neither the level nor the next drill" {
  var practice = Practice(1)
  finish_wall(edit practice, 120)
  practice.apply(:retry)
  finish_wall(edit practice, 0)
  expect practice.stage == :later_look and practice.level == 1

  practice.apply(:next_wall(7))
  expect practice.drill == :drift(:right) and practice.stage == :first_try
  expect practice.wall == build_wall(7, :wren, 1, :drift(:right))
}

test "a first try that's taken back and mended changes neither the level nor the logbook" {
  var practice = Practice(1)
  finish_wall(edit practice, each(50, 120))
  first = copy practice
  practice.apply(:undo)
  expect practice.stage == :retry and practice.marks == first.marks and practice.patch == 5

  finish_wall(edit practice, 0)
  expect practice.stage == :later_look and practice.marks == practice.wall.points
  expect practice.level == first.level and practice.logbook == first.logbook
}

test "nothing can be skipped, and no mark made out of reach" {
  var practice = Practice(1)
  practice.apply(each(Step.step_back, Step.retry, Step.next_wall(2), Step.undo, Step.go_to(1)))
  practice.apply(:mark(1, practice.wall.points[1]))
  practice.apply(:mark(0, practice.wall.points[9]))
  expect practice == Practice(1)
}

test "a long career stops at the top level, and keeps the latest walls" {
  var practice = Practice(1)
  for seed in 0..30 {
    finish_wall(edit practice, 0)
    practice.apply(:next_wall(seed))
  }

  expect practice.level == 7 and practice.wall == build_wall(29, :whale, 7, none)
  expect practice.logbook.map(entry => entry.number) == List.filled_by(24, i => i + 7)
  expect json.try_decode<Practice>(json.encode(practice)) == practice
}

test "she's given every design before one comes round again" {
  var practice = Practice(1), designs = List<Design>()
  for _ in 0..7 {
    designs.push(practice.wall.motif.design)
    finish_wall(edit practice, 0)
    practice.apply(:next_wall(1))
  }

  expect designs == [:whale, :wren, :fox, :goldfish, :snail, :moth, :whale]
}

// A plain model of Undo, which keeps a copy of all the marks from before each change.
data Change { before: List<Point>, index: Int, can_go_on: Bool }
data Model { marks: List<Point> = [], changes: List<Change> = [] }

fn Model.put(edit self, index: Int, point: Point) {
  if index > @marks.size { return }
  is_move = index < @marks.size
  if not (@changes.last() is some(last) and last.can_go_on and last.index == index) {
    @changes.push(Change { before: @marks, index, can_go_on: is_move })
  }

  if is_move { @marks[index] = point } else { @marks.push(point) }
  if @changes.last()?.before == @marks { @changes.pop() }
}

// Returns the index of the mark.
fn Model.undo(edit self) -> Int? {
  change = try @changes.pop()
  @marks = change.before
  for edit earlier in @changes { earlier.can_go_on = false }
  change.index
}

// There are few marks and spots, so that a mark is often moved twice, or back to where it was.
type FewMarks = Int where 0 <= it < 5
type Spot = Int where 0 <= it < 3
type Deed = put(FewMarks, Spot) | undo | reload

test "Undo agrees with a model that copies her marks, all the way back" (deeds: List<Deed>) {
  var practice = Practice { wall: sample_wall() }, model = Model {}
  opening = List.filled_by(4, index => Deed.put(index, 0))
  for deed in opening + deeds + List.filled(deeds.size + 5, Deed.undo) {
    match deed {
      :put(index, spot) => {
        point = Point { ..practice.wall.points[index], y: 600 + spot }
        practice.apply(:go_to(index / 3))
        practice.apply(:mark(index, point))
        model.put(index, point)
      }
      :undo => {
        expect practice.can_undo() == not model.changes.is_empty()
        practice.apply(:undo)
        if model.undo() is some(index) { expect practice.patch == index / 3 }
      }
      :reload => practice = json.decode<Practice>(json.encode(practice))
    }

    expect practice.marks == model.marks
  }
}

// She steps back, selects a patch, reloads and presses Undo.
fn Practice.peek(edit self, selected: PatchIndex) {
  @apply(:step_back)
  expect @stage.is_stepped_back and @can_undo()
  @apply(:go_to(selected))
  self = json.decode<Practice>(json.encode(self))
  @apply(:undo)
}

type MarkIndex = Int where 0 <= it < 18
type Chore = move(MarkIndex, Spot) | undo | peek(PatchIndex)

test "she carries on like someone who never stepped back" (
  touched_up: PatchIndex?,
  chores: List<Chore>,
) {
  var peeker = Practice { wall: sample_wall() }
  finish_wall(edit peeker, 100)
  peeker.apply(if touched_up is some(patch) { :touch_up(patch) } else { :retry })
  for index in 0..18 { peeker.put(index, 0) }

  var other = copy peeker
  for chore in chores {
    match chore {
      :move(index, spot) => {
        peeker.put(index, spot)
        other.put(index, spot)
      }
      :undo => {
        peeker.apply(:undo)
        other.apply(:undo)
      }
      :peek(selected) => if peeker.can_step_back() { peeker.peek(selected) }
    }

    expect peeker == other
  }
}

fn Practice.put(edit self, index: MarkIndex, spot: Spot) {
  point = copy @wall.points[index]
  @apply(:go_to(index / 3))
  @apply(:mark(index, Point { ..point, x: point.x + spot }))
}

type InPatch = Int where 0 <= it < 3
type Touch = put(InPatch, Spot) | undo | go_to(PatchIndex) | touch_up(PatchIndex) | reload
data Visit { patch: PatchIndex, touches: List<Touch> }

test "each touch-up agrees with the model, as a wall of three marks" (visits: List<Visit>) {
  var practice = Practice { wall: sample_wall() }
  finish_wall(edit practice, 100)
  first = copy practice

  for visit in visits {
    (before, from) = (copy practice.marks, 3 * visit.patch)
    var model = Model {}
    practice.apply(:touch_up(visit.patch))
    for touch in visit.touches + [Touch.put(0, 0), Touch.put(1, 1), Touch.put(2, 1)] {
      match touch {
        :put(index, spot) => {
          point = Point {
            ..first.wall.points[from + index],
            x: first.wall.points[from + index].x + spot,
          }

          practice.apply(:mark(from + index, point))
          model.put(index, point)
        }
        :undo => {
          expect practice.can_undo() == (model.undo() is not none)
          practice.apply(:undo)
        }
        :go_to(patch) => practice.apply(:go_to(patch))
        :touch_up(patch) => practice.apply(:touch_up(patch))
        :reload => practice = json.decode<Practice>(json.encode(practice))
      }

      expect practice.marks[from..] == model.marks and practice.patch == visit.patch
      expect practice.can_step_back() == (model.marks.size == 3)
    }

    practice.apply(:step_back)
    expect practice.marks == before[..from] + model.marks + before[from + 3..]
    expect practice.level == first.level and practice.logbook == first.logbook
  }
}

test "a save can't be read if its lift or its touch-up doesn't fit its marks" {
  var practice = Practice { wall: sample_wall() }
  unmarked = json.encode(practice)
  expect json.try_decode<Practice>(unmarked.replace(`"patch":0`, `"patch":1`)) is none

  finish_wall(edit practice, 0)
  practice.apply(:touch_up(2))
  practice.put(6, 0)
  practice.put(6, 1)
  wiped = json.encode(practice)
  expect json.try_decode<Practice>(wiped) == practice
  (field, unfit) =
    each((`"index":6`, `"index":5`), (`"later_marks":[`, `"later_marks":[{"x":0,"y":0},`))
  expect json.try_decode<Practice>(wiped.replace(field, unfit)) is none
}
