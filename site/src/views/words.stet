// Wording that several views share.

// The space doesn't break, so a number stays with its unit.
pub fn centimeters(millimeters: Int) -> Text { "{millimeters / 10}.{millimeters % 10}\u{a0}cm" }

expect centimeters(1205) == "120.5\u{a0}cm" and centimeters(4) == "0.4\u{a0}cm"
