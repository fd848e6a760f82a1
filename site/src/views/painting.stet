import ../rules/designs { Sketch }

// A sketch in full color. `name` has to differ from that of every other painting on the page.
pub view Painting(sketch: Sketch, name: Int) {
  <clipPath id="outline-{name}"><path d={sketch.outline}/></clipPath>
  <path d={sketch.outline} fill={sketch.color}/>
  <g clip-path="url(#outline-{name})">
    for i, coat in sketch.coats key i { <path d={coat.path} fill={coat.color}/> }
  </g>
  for i, stroke in sketch.strokes key i {
    <path d={stroke.path} fill="none" stroke={stroke.color} stroke-width={stroke.width}/>
  }
}
