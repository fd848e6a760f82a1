// The whole wall, as the photo that the learner works from.
import extra/zoomable { Zoomable }
import ../rules/geometry { Direction, Offset, Point, reach, wall_height, wall_width }
import ../rules/levels { standard_at }
import ../rules/practice { Practice }
import ../rules/wall { Wall }
import ./lift { Lift }
import ./scribbles { Scribbles }

const sidewalk_height = 400

pub view WallFigure(practice: Practice) {
  <div class="frame">
    <Zoomable label="The whole wall" most={4.0}>
      <svg
        class="wall plaster"
        viewBox="0 0 {wall_width} {wall_height + sidewalk_height}"
        role="img"
        aria-label="A {practice.wall.motif.design.name} on a scribbled wall"
      >
        <Scribbles scribbles={practice.wall.scribbles}/>
        <Sidewalk/>
        <Overlay practice={practice}/>
      </svg>
    </Zoomable>
  </div>
}

view Sidewalk() {
  <rect class="sidewalk" y={wall_height} width={wall_width} height={sidewalk_height}/>
  <rect class="plinth" y={wall_height} width={wall_width} height="90"/>
}

view Overlay(practice: Practice) {
  live wall = practice.wall
  live patch = @wall.patches[practice.patch]

  <Lift patch={@patch}/>
  if standard_at(practice.wall_level).shows_frame {
    <rect
      class="reach"
      width={reach}
      height={reach}
      style.translate="{@patch.left}px {@patch.top}px"
    />
  }
  <path class="sketch" d={@wall.motif.through(@wall.points).outline}/>
  for i, point in @wall.points key i {
    if not practice.is_in_patch(i) { continue }
    label = label_offset(@wall, point)
    <g
      class="target"
      class.next={practice.next_point() == i}
      transform="translate({point.x} {point.y})"
    >
      <circle class="pulse" r="70"/>
      <circle class="dot" r="30"/>
      <text x={label.x} y={label.y}>{i + 1}</text>
    </g>
  }
}

// A point's number goes on its emptiest side, so that it doesn't cover the scribble she needs.
fn label_offset(wall: Wall, point: Point) -> Offset {
  offsets = Direction.all.map(way => way.times(150))
  offsets.max_by(offset => room_at(wall, point.moved(offset) else point)) else Offset {}
}

fn room_at(wall: Wall, point: Point) -> Int {
  wall.scribbles.map(scribble => scribble.distance_to(point)).min() else wall_width
}
