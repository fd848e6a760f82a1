// Builds a wall. The same arguments always give the same one.
import random { Rng }
import ./designs { Design }
import ./drills { spray_drill }
import ./geometry { Offset, Patch, Point, reach, wall_height, wall_width }
import ./levels { Level, standard_at }
import ./mural { Motif }
import ./promises { is_as_promised }
import ./review { Weakness }
import ./sprayer { Sprayer }
import ./wall { Wall, points_per_patch }

// Points are kept this far inside their patch, unless they're too spread out for that. It leaves
// just room for a scribble beyond them. A wider margin pins the patch to its points, and then a
// design is in the same place in the close-up each time that it comes round.
const wanted_margin = 180

// It's very rare to need a second.
const most_sprayings = 20

pub fn build_wall(seed: Int, design: Design, level: Level, drill: Weakness?) -> Wall {
  claim result.motif.design == design and is_as_promised(result, drill)

  var rng = random.new(seed)
  motif = Motif { design, is_mirrored: rng.chance(0.5) }
  shift = Offset { x: rng.between(-250, 250), y: rng.between(-120, 120) }
  points = motif.points().map(point => point.moved(shift) else panic("a design is too large"))
  patches = points.chunks(points_per_patch).map(group => patch_around(group, edit rng))

  var sprayer = Sprayer { rng, standard: standard_at(level) }
  for _ in 0..most_sprayings {
    spray_drill(edit sprayer, drill, points, patches)
    sprayer.fill()
    wall = Wall { motif, points, patches, scribbles: sprayer.scribbles }
    if is_as_promised(wall, drill) { return wall }
  }

  panic("a design leaves no room for its drill")
}

// The patch isn't centered on its points, since that would give their places away.
fn patch_around(points: [Point], edit rng: Rng) -> Patch {
  Patch {
    left: start_of_reach(points.map(point => Int(point.x)), wall_width, edit rng),
    top: start_of_reach(points.map(point => Int(point.y)), wall_height, edit rng),
  }
}

fn start_of_reach(places: [Int], wall_size: Int, edit rng: Rng) -> Int {
  (some(low), some(high)) = (places.min(), places.max()) else panic("a patch has no points")
  margin = min(wanted_margin, (reach - (high - low)) / 2)
  rng.between(high + margin - reach, low - margin).clamp(0, wall_size - reach)
}
