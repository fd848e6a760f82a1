// The whole wall, as the photo that the learner works from.
import extra/zoomable { Zoomable }
import ../rules/geometry { Direction, Offset, Point, reach, wall_height, wall_width }
import ../rules/levels { standard_at }
import ../rules/practice { Practice }
import ../rules/wall { Wall }
import ./lift { Lift }
import ./painting { Painting }
import ./scribbles { Scribbles }
import ./stray_ring { StrayRing }

// The part of this figure that takes presses, apart from its buttons.
pub const surface = ".zoomable-frame"

const sidewalk_height = 400

pub view WallFigure(practice: Practice) {
  var zoom = zoomable.Zoom.new()

  live patch = practice.wall.patches[practice.patch]
  live stance = @patch.center()

  // Otherwise the next patch, or the finished line, could be outside the part that's zoomed in on.
  task show_whole_wall {
    restart on @patch, practice.stage

    @zoom = zoomable.Zoom.new()
  }

  <div class="frame">
    <Zoomable label="The whole wall" most={4.0} zoom={edit @zoom}>
      <svg
        class="wall plaster"
        viewBox="0 0 {wall_width} {wall_height + sidewalk_height}"
        role="img"
        aria-label="A {practice.wall.motif.design.name} on a scribbled wall"
      >
        <g
          class.receding={practice.stage.is_stepped_back}
          style.transform-origin="{@stance.x}px {@stance.y}px"
        >
          <Sidewalk/>
          // The lift goes behind the scribbles, since she may need any of them.
          if not practice.stage.is_stepped_back { <Lift patch={@patch}/> }
          <g class="doodles"><Scribbles scribbles={practice.wall.scribbles}/></g>
          if practice.stage.is_stepped_back {
            <Outcome practice={practice}/>
          } else {
            <Overlay practice={practice}/>
          }
          if practice.stage.is_stepped_back or standard_at(practice.wall_level).shows_frame {
            <rect
              class="reach"
              width={reach}
              height={reach}
              style.translate="{@patch.left}px {@patch.top}px"
            />
          }
        </g>
      </svg>
    </Zoomable>
  </div>
}

view Sidewalk() {
  <rect class="sidewalk" y={wall_height} width={wall_width} height={sidewalk_height}/>
  <rect class="plinth" y={wall_height} width={wall_width} height="90"/>
}

// The mural as it would come out if she painted up to her own line.
view Outcome(practice: Practice) {
  live wall = practice.wall
  live painted = @wall.motif.through(practice.marks)
  live intended = @wall.motif.through(@wall.points).outline

  <g class="paint"><Painting sketch={@painted} name={0}/></g>
  <path class="marked-line halo" d={@painted.outline} pathLength="1"/>
  <path class="true-line halo" d={@intended}/>
  <path class="marked-line" d={@painted.outline} pathLength="1"/>
  <path class="true-line" d={@intended}/>
  for i, mark in practice.marks key i { <circle class="mark" cx={mark.x} cy={mark.y} r="30"/> }
  for stray in practice.shown_strays() {
    <StrayRing mark={practice.marks[stray.index]} radius={130}/>
  }
}

view Overlay(practice: Practice) {
  live wall = practice.wall

  <path class="sketch" d={@wall.motif.through(@wall.points).outline}/>
  for i, point in @wall.points key i {
    if not practice.is_in_patch(i) { continue }
    label = label_offset(@wall, point)
    <g
      class="target"
      class.next={practice.next_point() == i}
      transform="translate({point.x} {point.y})"
    >
      <circle class="pulse" r="70"/>
      <circle class="dot" r="30"/>
      <text x={label.x} y={label.y}>{i + 1}</text>
    </g>
  }
}

// A point's number goes on its emptiest side, so that it doesn't cover the scribble she needs.
fn label_offset(wall: Wall, point: Point) -> Offset {
  offsets = Direction.all.map(way => way.times(150))
  offsets.max_by(offset => room_at(wall, point.moved(offset) else point)) else Offset {}
}

fn room_at(wall: Wall, point: Point) -> Int {
  wall.scribbles.map(scribble => scribble.distance_to(point)).min() else wall_width
}
