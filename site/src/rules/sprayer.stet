// Covers a wall in scribbles that don't overlap.
import random { Rng }
import ./geometry { Point, wall_height, wall_width }
import ./glyphs { Glyph }
import ./levels { Standard }
import ./wall { Radius, Scribble, empty_distance }

const clearing_radius = empty_distance + 60

// Each size of scribble, and how many places to try for it. The smaller fill in between the larger.
const fillings: List<(Radius, Int)> = [(215, 40), (185, 120), (155, 400), (125, 1200)]

// No scribble goes near any of the `clearings`.
pub data Sprayer {
  rng: Rng,
  standard: Standard,
  clearings: List<Point> = [],
  scribbles: List<Scribble> = [],
}

pub fn Sprayer.has_room(self, center: Point, radius: Radius, spacing: Int) -> Bool {
  radius < center.x < wall_width - radius
    and radius < center.y < wall_height - radius
    and @clearings.all(point => are_apart(center, point, radius + clearing_radius))
    and @scribbles.all(other => are_apart(center, other.center, radius + spacing + other.radius))
}

// This runs for every try and every scribble, so it does without a square root.
fn are_apart(a: Point, b: Point, distance: Int) -> Bool {
  (a.x - b.x) * (a.x - b.x) + (a.y - b.y) * (a.y - b.y) >= distance * distance
}

pub fn Sprayer.spray(edit self, center: Point, radius: Radius) {
  glyph = @unlike_neighbors(center)
  tilt = @rng.between(-28, 28)
  can = @rng.below(@standard.cans)
  @scribbles.push(Scribble { glyph, center, radius, tilt, can })
}

// Picks the shape whose nearest copy is farthest away, so that look-alikes are seldom an accident.
fn Sprayer.unlike_neighbors(edit self, center: Point) -> Glyph {
  var nearest = List.filled(Glyph.all.size, Int.max_value())
  for scribble in @scribbles {
    edit distance = nearest[Int(scribble.glyph)]
    distance = min(distance, scribble.center.distance_to(center))
  }

  farthest = nearest.max()
  choices = Glyph.all.filter(glyph => nearest[Int(glyph)] == farthest)
  @rng.choice(choices) else panic("some shape is the farthest")
}

pub fn Sprayer.fill(edit self) {
  for (radius, tries) in fillings {
    for _ in 0..tries {
      center = Point { x: @rng.below(wall_width), y: @rng.below(wall_height) }
      if @has_room(center, radius, @standard.spacing) { @spray(center, radius) }
    }
  }
}
