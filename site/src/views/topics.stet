// What the manual has a page about.
import ../rules/geometry { Direction }
import ../rules/review { Weakness }

pub type Topic = basics | drift(Direction) | twins | gaps | strays

pub table topic_for(drill: Weakness?) -> Topic {
  none              => :basics
  some(:drift(way)) => :drift(way)
  some(:twins)      => :twins
  some(:gaps)       => :gaps
}
