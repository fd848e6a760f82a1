// A wall that's simple enough to work out answers on by hand.
import ./geometry { Patch, Point }
import ./glyphs { Glyph }
import ./mural { Motif }
import ./wall { Scribble, Wall }

// The patches are in two rows of three, 2000 apart, from (200, 200). Each has its points at
// (300, 400), (800, 800) and (1300, 1200) from its own corner. Counting from 0, points 2, 8 and 14
// are in empty stretches, and the others have a scribble just above them. Point 0's is a spiral and
// point 3's a zigzag, and each of those has a twin 600 to its right.
pub fn sample_wall() -> Wall {
  patches = List.filled_by(6, i => Patch { left: 200 + i % 3 * 2000, top: 200 + i / 3 * 2000 })
  points = List.filled_by(18, i => Point {
    x: patches[i / 3].left + 300 + i % 3 * 500,
    y: patches[i / 3].top + 400 + i % 3 * 400,
  })

  var scribbles = List<Scribble>()
  for i, point in points {
    if is_gap(i) { continue }
    (glyph, y) = (Glyph.all[i], point.y - 150)
    scribbles.push(Scribble { glyph, center: Point { x: point.x, y }, radius: 120 })
    if i is 0 | 3 {
      scribbles.push(Scribble { glyph, center: Point { x: point.x + 600, y }, radius: 120 })
    }
  }

  Wall { motif: Motif { design: :whale, is_mirrored: false }, points, patches, scribbles }
}

// The sample wall, with a twin 400 below each point's scribble.
pub fn twinned_wall() -> Wall {
  var wall = sample_wall()
  for scribble in sample_wall().scribbles {
    center = Point { ..scribble.center, y: scribble.center.y + 400 }
    wall.scribbles.push(Scribble { ..scribble, center })
  }

  wall
}

pub fn is_gap(index: Int) -> Bool { index % 6 == 2 }

// A mark for each point, which is off by what `error` gives for its index.
pub fn marks_off_by(wall: Wall, error: fn(Int) -> (Int, Int)) -> List<Point> {
  List.filled_by(18, i => {
    (x, y) = error(i)
    Point { x: wall.points[i].x + x, y: wall.points[i].y + y }
  })
}

// Marks that are exact, apart from `misses`. Each of those has a mark's number, counting from 1,
// and how far it's off, sideways toward the middle of its patch.
pub fn marks_missing(wall: Wall, misses: [(Int, Int)]) -> List<Point> {
  marks_off_by(wall, i => {
    miss = misses.filter(it => it.0 == i + 1).sum(it => it.1)
    (if wall.points[i].x <= wall.patches[i / 3].center().x { miss } else { -miss }, 0)
  })
}
