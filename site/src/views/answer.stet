// What the close-up adds once she has stepped back.
import ../rules/close_up { Answer }
import ../rules/geometry { Offset, Patch, Point, reach }
import ../rules/review { MixUp }
import ../rules/wall { empty_distance }
import ./stray_ring { StrayRing }
import ./words { centimeters }

pub view AnswerOverlay(answer: Answer, marks: List<Point>, first_index: Int, patch: Patch) {
  <path class="marked-line" d={answer.marked_line}/>
  <path class="true-line" d={answer.true_line}/>
  for i, miss in answer.misses key i {
    (point, mark) = (answer.points[i], marks[i])
    is_stray = answer.strays.any(stray => stray.index == first_index + i)
    match miss.cause {
      :mixed_up(mix_up) => <Twins mix_up={mix_up} patch={patch}/>
      :in_gap => <Clearing point={point} patch={patch}/>
      :plain | :misplaced => {}
    }
    if is_stray { <StrayRing mark={mark} radius={60}/> }
    <line x1={point.x} y1={point.y} x2={mark.x} y2={mark.y}/>
    <circle class="true-point" cx={point.x} cy={point.y} r="15"/>
    <g class="miss">
      <Label
        text="{first_index + i + 1}: {centimeters(miss.offset.length())}"
        x={mark.x}
        y={mark.y + label_drop(miss.offset, is_stray)}
        patch={patch}
      />
    </g>
  }
}

// A miss is written under its mark and any ring, and lower still if it would cover the true point.
fn label_drop(miss: Offset, is_ringed: Bool) -> Int {
  drop = if is_ringed { 120 } else { 85 }
  if -drop - 45 < miss.y < 0 { max(drop, 85 - miss.y) } else { drop }
}

view Twins(mix_up: MixUp, patch: Patch) {
  for i, (scribble, text) in [(mix_up.meant, "the right one"), (mix_up.used, "its twin")] key i {
    (center, radius) = (scribble.center, scribble.radius + 20)
    <g class="twin">
      <circle cx={center.x} cy={center.y} r={radius}/>
      <Label text={text} x={center.x} y={center.y - radius - 18} patch={patch}/>
    </g>
  }
}

view Clearing(point: Point, patch: Patch) {
  <circle class="clearing" cx={point.x} cy={point.y} r={empty_distance}/>
  <g class="remark"><Label text="in the open" x={point.x} y={point.y - 175} patch={patch}/></g>
}

// A label that would be cut off by the patch's edge is moved inside it.
view Label(text: Str, x: Int, y: Int, patch: Patch) {
  <text
    x={x.clamp(patch.left + 160, patch.left + reach - 160)}
    y={y.clamp(patch.top + 55, patch.top + reach - 20)}
  >
    {text}
  </text>
}
