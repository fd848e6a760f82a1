// The pace of the course.

pub const top_level = 7

pub type Level = Int where 1 <= it <= top_level

pub data Standard {
  title: Text,
  // The largest average miss that passes, in millimeters.
  allowance: Int,
  // The least space between the scribbles that fill the wall, in millimeters.
  spacing: Int,
  // How many colors the scribbles have. With fewer, they're harder to tell apart.
  cans: Int,
  // Whether the patch is outlined on the whole wall. If not, there's only the lift to go by.
  shows_frame: Bool,
}

pub table standard_at(level: Level) -> Standard {
  1 => Standard { title: "Brush washer", allowance: 90, spacing: 40, cans: 3, shows_frame: true }
  2 => Standard { title: "Ladder holder", allowance: 70, spacing: 55, cans: 3, shows_frame: true }
  3 => Standard { title: "Apprentice", allowance: 55, spacing: 70, cans: 2, shows_frame: true }
  4 => Standard { title: "Improver", allowance: 50, spacing: 90, cans: 2, shows_frame: false }
  5 => Standard { title: "Wall dog", allowance: 40, spacing: 110, cans: 1, shows_frame: false }
  6 => Standard { title: "Lead hand", allowance: 35, spacing: 135, cans: 1, shows_frame: false }
  7 => Standard { title: "Muralist", allowance: 30, spacing: 160, cans: 1, shows_frame: false }
}

pub fn is_within_allowance(miss: Int, level: Level) -> Bool { miss <= standard_at(level).allowance }

// A mark that misses by more than this is a stray.
pub fn stray_limit(level: Level) -> Int { 3 * standard_at(level).allowance }

pub proof fn each_level_is_stricter(lower: Level, higher: Level) {
  claim if lower < higher { standard_at(higher).allowance < standard_at(lower).allowance }
}

pub proof fn allowance_goes_from_nine_centimeters_to_three() {
  claim standard_at(1).allowance == 90 and standard_at(top_level).allowance == 30
}

expect is_within_allowance(90, 1) and not is_within_allowance(91, 1)
expect stray_limit(1) == 270 and stray_limit(top_level) == 90
