// One exercise: a scribbled wall, and the points of a design that have to be found on it.
import json { Json }
import ./geometry { Patch, Point }
import ./glyphs { Glyph }
import ./mural { Motif }

pub const patch_count = 6
pub const points_per_patch = 3
pub const point_count = patch_count * points_per_patch

// A point is in an empty stretch if it's at least this far from every scribble.
pub const empty_distance = 250

pub type PatchIndex = Int where 0 <= it < patch_count
pub type Radius = Int where 100 <= it <= 250

// The first patch has the first three points, the second has the next three, and so on. A mark has
// the same index as its point.
pub fn patch_of(index: Int) -> Int { index / points_per_patch }

pub fn first_index_of(patch: Int) -> Int { patch * points_per_patch }

// The index just past the patch's last.
pub fn end_index_of(patch: Int) -> Int { (patch + 1) * points_per_patch }

expect patch_of(5) == 1 and patch_of(6) == 2 and first_index_of(2) == 6 and end_index_of(2) == 9

// `tilt` is in degrees, and `can` says which color it was sprayed in.
pub data Scribble { glyph: Glyph, center: Point, radius: Radius, tilt: Int = 0, can: Int = 0 }

// The distance from the scribble's rim, which is negative inside it.
pub fn Scribble.distance_to(self, point: Point) -> Int { @center.distance_to(point) - @radius }

pub data Wall { motif: Motif, points: List<Point>, patches: List<Patch>, scribbles: List<Scribble> }
  where points.size == point_count and patches.size == patch_count

pub Wall is Json

pub fn Wall.is_empty_at(self, point: Point) -> Bool {
  @scribbles.all(scribble => scribble.distance_to(point) >= empty_distance)
}
