// Places and distances on the wall. They're all in whole millimeters, from the wall's top left
// corner. Pixels get no further than `Patch.point_at`, so a window's size can't affect a result.

pub const wall_width = 6000
pub const wall_height = 4000

// The side of the square that a painter can reach without moving the lift.
pub const reach = 1600

pub type Across = Int where 0 <= it <= wall_width
pub type Down = Int where 0 <= it <= wall_height

pub data Point { x: Across, y: Down }

// The way from one point to another, where a positive y is downward.
pub data Offset { x: Int = 0, y: Int = 0 }

pub fn Offset.length(self) -> Int {
  // This is the straight-line length, to the nearest millimeter.
  spec four_squares = 4 * (@x * @x + @y * @y)
  claim result >= 0 and four_squares < (2 * result + 1) * (2 * result + 1)
  claim result == 0 or (2 * result - 1) * (2 * result - 1) <= four_squares

  square = @x * @x + @y * @y
  root = square.isqrt()
  if square > root * root + root { root + 1 } else { root }
}

pub fn Offset.minus(self, other: Offset) -> Offset { Offset { x: @x - other.x, y: @y - other.y } }

pub fn Point.offset_to(self, other: Point) -> Offset {
  claim @x + result.x == other.x and @y + result.y == other.y

  Offset { x: other.x - @x, y: other.y - @y }
}

pub fn Point.distance_to(self, other: Point) -> Int {
  // The score's claim calls this, so a change here would change both.
  spec four_squares = 4 * ((other.x - @x) * (other.x - @x) + (other.y - @y) * (other.y - @y))
  claim result >= 0 and four_squares < (2 * result + 1) * (2 * result + 1)
  claim result == 0 or (2 * result - 1) * (2 * result - 1) <= four_squares

  @offset_to(other).length()
}

// Returns none if that would leave the wall.
pub fn Point.moved(self, offset: Offset) -> Point? {
  Point { x: try Across.of(@x + offset.x), y: try Down.of(@y + offset.y) }
}

// The part of the wall that's within reach from one position of the lift.
pub data Patch { left: Across, top: Down }
  where left <= wall_width - reach and top <= wall_height - reach

// Whether the point is in the patch, and at least `margin` from each edge.
pub fn Patch.has(self, point: Point, margin: Int = 0) -> Bool {
  margin <= point.x - @left <= reach - margin and margin <= point.y - @top <= reach - margin
}

pub fn Patch.center(self) -> Point { Point { x: @left + reach / 2, y: @top + reach / 2 } }

// The point under a pointer that's at `x` and `y` in a picture of the patch, whose side is `size`.
// Those three may be in any unit. Returns none if the pointer is outside the picture.
pub fn Patch.point_at(self, x: Int, y: Int, size: Int) -> Point? {
  claim (result is not none) == (size > 0 and 0 <= x <= size and 0 <= y <= size)
  claim if result is some(point) { @has(point) }
  claim if result is some(point) {
    point.x == @left + share_of_reach(x, size) and point.y == @top + share_of_reach(y, size)
  }

  if size <= 0 or not (0 <= x <= size and 0 <= y <= size) { return none }
  Point { x: @left + share_of_reach(x, size), y: @top + share_of_reach(y, size) }
}

fn share_of_reach(part: Int, whole: Int) -> Int {
  require whole > 0 and 0 <= part <= whole
  claim 0 <= result <= reach

  // It's never off by more than half a millimeter.
  claim -whole <= 2 * (result * whole - part * reach) <= whole

  (2 * part * reach + whole) / (2 * whole)
}

// The same spot in a picture that's several times as large is the same point on the wall.
pub proof fn size_does_not_matter(patch: Patch, x: u32, y: u32, size: u32, scale: u16) {
  require scale > 0
  claim patch.point_at(Int(x) * scale, Int(y) * scale, Int(size) * scale)
    == patch.point_at(x, y, size)

  // Each axis is scaled by itself.
  if size > 0 and x <= size and y <= size {
    share_is_the_same(x, size, scale)
    share_is_the_same(y, size, scale)
  }
}

proof fn share_is_the_same(part: u32, whole: u32, scale: u16) {
  require scale > 0 and whole > 0 and part <= whole
  claim share_of_reach(Int(part) * scale, Int(whole) * scale) == share_of_reach(part, whole)
}

pub table Direction | words: Str              | x: Int | y: Int {
  right             | "to the right"          | 1000   | 0
  down_right        | "low and to the right"  | 707    | 707
  down              | "low"                   | 0      | 1000
  down_left         | "low and to the left"   | -707   | 707
  left              | "to the left"           | -1000  | 0
  up_left           | "high and to the left"  | -707   | -707
  up                | "high"                  | 0      | -1000
  up_right          | "high and to the right" | 707    | -707
}

// The nearest of the eight directions.
pub fn Offset.direction(self) -> Direction {
  Direction.all.max_by(way => way.x * @x + way.y * @y) else panic("there are eight directions")
}

// A negative length goes the opposite way.
pub fn Direction.times(self, length: Int) -> Offset {
  Offset { x: @x * length / 1000, y: @y * length / 1000 }
}
