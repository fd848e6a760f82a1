// The bare patch within reach, where the learner makes her marks.
import ../rules/close_up { CloseUp }
import ../rules/geometry { Direction, Offset, Patch, Point, reach }
import ../rules/wall { points_per_patch }
import ./answer { AnswerOverlay }
import ./presses
import ./scribbles { Scribbles }

// The part of this figure that takes presses.
pub const surface = ".patch"

// A press within this many millimeters of a mark picks it up.
const grab_distance = 75

// An arrow key moves a mark or the crosshairs by this many millimeters, without Shift and with it.
const coarse_step = 50
const fine_step = 10

// `index` counts through the whole wall.
pub data Mark { index: Int, point: Point }

// A mark that's being dragged. `grip` is the way from the pointer to the mark, so that picking a
// mark up doesn't move it. `point` is none while it's outside the patch.
data Drag { pointer: Int, index: Int, grip: Offset, point: Point? }

table direction_of(key: Str) -> Direction? {
  "ArrowLeft"  => :left
  "ArrowRight" => :right
  "ArrowUp"    => :up
  "ArrowDown"  => :down
  else         => none
}

fn within(patch: Patch, point: Point?) -> Point? {
  if patch.has(try point) { point } else { none }
}

pub view PatchFigure(seen: CloseUp, on.mark: Mark) {
  var drag: Drag? = none

  // Where the arrow keys have moved the crosshairs to, once they've been used in this patch.
  var keyed_point: Point? = none
  live aim = within(seen.patch, @keyed_point)

  live next_index = seen.first_index + seen.marks.size
  live is_full = seen.marks.size == points_per_patch

  // Which of this patch's marks she has picked for the arrow keys to move, counting from 0.
  var picked: Int? = none
  live picked_mark = if @picked is some(i) { seen.marks.get(i) } else { none }

  task drop_stale_pick {
    restart on seen.patch, @next_index, seen.answer

    @picked = none
  }

  // A key or another tab can change the patch while the pointer is still down.
  task drop_stale_drag {
    restart on seen

    @drag = none
  }

  // Browsers lay out in sixty-fourths of a pixel, so nothing is lost by counting in those.
  fn point_under(event: PointerEvent) -> Point? {
    (x, y, size) = (event.x * 64.0, event.y * 64.0, event.width * 64.0)
    seen.patch.point_at(try x.to_int(), try y.to_int(), try size.to_int())
  }

  fn press(event: PointerEvent) {
    if event.button != 0 or seen.answer is not none or presses.began_off(surface, event) { return }
    if @drag is some(drag) and drag.pointer != event.id { return }
    point = point_under(event) else return
    @keyed_point = none
    @picked = none

    if seen.marks.find_last_where(mark => mark.distance_to(point) <= grab_distance) is some(i) {
      mark = seen.marks[i]
      @drag = Drag {
        pointer: event.id,
        index: seen.first_index + i,
        grip: point.offset_to(mark),
        point: mark,
      }
    } else if not @is_full and not presses.is_second_half(event) {
      @drag = Drag { pointer: event.id, index: @next_index, grip: Offset {}, point }
    }
  }

  fn follow(event: PointerEvent) {
    under = point_under(event)
    if edit @drag is some(drag) and drag.pointer == event.id {
      drag.point = within(seen.patch, under?.moved(drag.grip))
    }
  }

  fn release(event: PointerEvent) {
    held = @drag else return
    if held.pointer != event.id { return }
    if held.point is some(point) { on.mark(Mark { index: held.index, point }) }
    @drag = none
  }

  fn take_key(event: KeyEvent) {
    if seen.answer is not none or event.alt or event.ctrl or event.meta { return }
    if event.key is "m" | "M" { return pick_next_mark() }

    way = direction_of(event.key) else return
    if @is_full and @picked is none { return }
    event.prevent_default()
    move_by(way.times(if event.shift { fine_step } else { coarse_step }))
  }

  fn pick_next_mark() {
    if seen.marks.is_empty() { return }
    @picked = if @picked is some(i) { (i + 1) % seen.marks.size } else { 0 }
  }

  fn move_by(step: Offset) {
    if @picked is some(i) {
      point = within(seen.patch, @picked_mark?.moved(step)) else return
      on.mark(Mark { index: seen.first_index + i, point })
    } else {
      from = @aim else seen.patch.center()
      @keyed_point = within(seen.patch, from.moved(step)) else from
    }
  }

  // Like a second click, a second press on the same spot makes no second mark.
  fn mark_at_aim() {
    if @is_full { return }
    match @aim {
      none => @keyed_point = seen.patch.center()
      some(point) => if not seen.marks.has(point) { on.mark(Mark { index: @next_index, point }) }
    }
  }

  <div
    class="frame"
    id="patch"
    tabindex="0"
    role="application"
    aria-label="The patch within reach. Aim with the arrow keys, and mark with Enter. M picks a mark to move."
    on.keydown={take_key(event)}
    on.keydown.enter={if @picked is none { mark_at_aim() } else { @picked = none }}
    on.keydown.escape={@picked = none}
  >
    <svg
      class="patch plaster"
      class.open={seen.answer is none}
      class.full={@is_full}
      viewBox="{seen.patch.left} {seen.patch.top} {reach} {reach}"
      role="img"
      aria-label="The patch within reach"
      on.pointerdown={press(event)}
      on.pointermove={follow(event)}
      on.pointerup={release(event)}
      on.pointercancel={@drag = none}
    >
      <g class="arriving" key={seen.first_index}><Scribbles scribbles={seen.scribbles}/></g>
      for i, point in seen.marks key i {
        index = seen.first_index + i
        if @drag?.index != index { <Cross index={index} point={point}/> }
      }
      if seen.answer is some(answer) {
        <AnswerOverlay
          answer={answer}
          marks={seen.marks}
          first_index={seen.first_index}
          patch={seen.patch}
        />
      }
      if @drag is some(drag) and drag.point is some(point) {
        <Guides point={point}/>
        <Cross index={drag.index} point={point}/>
      } else if @picked_mark is some(point) {
        <Guides point={point}/>
      } else if @aim is some(point) and not @is_full {
        <Guides point={point}/>
      }
    </svg>
  </div>
}

view Cross(index: Int, point: Point) {
  <g class="mark" transform="translate({point.x} {point.y})">
    <circle r={grab_distance}/>
    <path d="M-22-22L22 22M22-22L-22 22"/>
    <text x="34" y="-26">{index + 1}</text>
  </g>
}

// These cross the whole patch, so they show the spot even when a finger covers it.
view Guides(point: Point) {
  <path
    class="guides"
    d="M{-reach} 0H{reach}M0 {-reach}V{reach}"
    transform="translate({point.x} {point.y})"
  />
}
