// Fits a sketch to the wall. The intended line is the sketch through the true points, and the
// learner's line is the same sketch, bent so that it goes through her marks.
import ./designs { Coat, Design, Sketch, Stroke, sketch_of }
import ./geometry { Point, wall_width }

const millimeters_per_centimeter = 10

// A design, facing one way or the other.
pub data Motif { design: Design, is_mirrored: Bool }

// The points to place, in order round the outline, with the sketch in the middle of the wall.
pub fn Motif.points(self) -> List<Point> {
  words_of(sketch_of(@design).outline)
    .filter(word => word.starts_with("*"))
    .filter_map(word => @read_point(word))
}

// The sketch in millimeters, with each of its points moved to the matching one of `marks`.
pub fn Motif.through(self, marks: [Point]) -> Sketch {
  sketch = sketch_of(@design)
  bend = Bend { motif: self, from: @points(), to: marks }
  Sketch {
    outline: bend.path(sketch.outline),
    color: sketch.color,
    coats: sketch.coats.map(coat => Coat { color: coat.color, path: bend.path(coat.path) }),
    strokes: sketch.strokes.map(stroke => Stroke {
      color: stroke.color,
      width: stroke.width * millimeters_per_centimeter,
      path: bend.path(stroke.path),
    }),
  }
}

fn words_of(path: Str) -> List<Str> { path.lines().flat_map(line => line.split(' ').list()) }

// Returns none for a word that's a command, such as "Q".
fn Motif.read_point(self, word: Str) -> Point? {
  (across, some(down)) = (word.strip_prefix("*") else word).cut(',') else return none
  x = (try across.to_int()) * millimeters_per_centimeter
  y = (try down.to_int()) * millimeters_per_centimeter
  Point { x: if @is_mirrored { wall_width - x } else { x }, y }
}

data Bend { motif: Motif, from: List<Point>, to: [Point] }

fn Bend.path(self, path: Str) -> Text {
  words_of(path)
    .map(word => if @motif.read_point(word) is some(point) { @place(point) } else { "{word}" })
    .join(" ")
}

// A place between the marks moves by the average of their moves, in which the nearest count most.
fn Bend.place(self, point: Point) -> Text {
  var x = 0.0, y = 0.0, total_weight = 0.0
  for i, origin in @from {
    if origin == point { return "{@to[i].x},{@to[i].y}" }
    weight = F64(origin.distance_to(point)).powi(-3)
    move = origin.offset_to(@to[i])
    x += weight * F64(move.x)
    y += weight * F64(move.y)
    total_weight += weight
  }

  "{(F64(point.x) + x / total_weight).to_fixed(0)},{(F64(point.y) + y / total_weight).to_fixed(0)}"
}
