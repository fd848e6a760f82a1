import ../rules/glyphs { glyph_radius }
import ../rules/wall { Scribble }

// A can sprays a line of this many millimeters, whatever the size of the scribble.
const line_width = 19.0

pub view Scribbles(scribbles: List<Scribble>) {
  for i, scribble in scribbles key i {
    scale = F64(scribble.radius) / glyph_radius
    <g
      class="scribble can-{scribble.can}"
      transform="translate({scribble.center.x} {scribble.center.y}) rotate({scribble.tilt}) scale({scale})"
    >
      <path class="overspray" d={scribble.glyph.path} stroke-width={1.8 * line_width / scale}/>
      <path d={scribble.glyph.path} stroke-width={line_width / scale}/>
    </g>
  }
}
