// Wording that several views share.
import ../rules/review { Weakness }

// The space doesn't break, so a number stays with its unit.
pub fn centimeters(millimeters: Int) -> Text { "{millimeters / 10}.{millimeters % 10}\u{a0}cm" }

expect centimeters(1205) == "120.5\u{a0}cm" and centimeters(4) == "0.4\u{a0}cm"

// Patches have letters, since points have numbers.
pub fn patch_letter(patch: Int) -> Str { "ABCDEF"[patch..patch + 1] }

pub fn describe_drill(drill: Weakness?) -> Text {
  match drill {
    none => "A mixed wall, with a little of everything, to see how you work."
    some(:drift(way)) =>
      "A drill for marks that land {way.words}, with points set halfway between two scribbles."
    some(:twins) => "A drill for similar scribbles, with twins in every patch."
    some(:gaps) => "A drill for empty stretches, with half the points out in the open."
  }
}
