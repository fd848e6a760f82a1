// The record of a learner's first tries, and the habits that show in it.
import ./geometry { Point }
import ./levels { Level, is_within_allowance }
import ./mural { Motif }
import ./review { Weakness }
import ./wall { point_count }

// `weaknesses` has the costliest first.
pub data Entry {
  key number: Int,
  level: Level,
  motif: Motif,
  marks: List<Point>,
  average_miss: Int,
  weaknesses: List<Weakness>,

  // The defaults are for an entry that was saved before strays counted.
  strays: Int? = none,
  allows_strays: Bool = true,
} where marks.size == point_count

pub fn Entry.has_passed(self) -> Bool {
  is_within_allowance(@average_miss, @level) and (@allows_strays or @strays == 0)
}

// How many of the latest walls a habit is judged by.
pub const walls_remembered = 4

// A weakness, without a drift's direction.
pub type Habit = drift | twins | gaps

pub table habit_of(weakness: Weakness) -> Habit {
  :drift(_) => :drift
  :twins    => :twins
  :gaps     => :gaps
}

pub fn Entry.shows(self, habit: Habit) -> Bool { @weaknesses.any(it => habit_of(it) == habit) }

pub fn recent(entries: [Entry]) -> [Entry] { entries[max(0, entries.size - walls_remembered)..] }

pub fn times_seen(entries: [Entry], habit: Habit) -> Int {
  recent(entries).count(entry => entry.shows(habit))
}

// The weakness to build the next wall around. Of those on the latest wall, it's the one that has
// shown most often, or else the costliest. One clean wall doesn't cure a habit that kept coming
// back, so that gets one more drill.
pub fn next_drill(entries: [Entry]) -> Weakness? {
  // A weakness that has just shown is never ignored, and none is ever made up.
  claim if entries.last() is some(last) and not last.weaknesses.is_empty() {
    result is some(drill) and last.weaknesses.has(drill)
  }

  claim if result is some(drill) {
    any i in max(0, entries.size - 2)..entries.size { entries[i].weaknesses.has(drill) }
  }

  if most_habitual(try entries.last(), entries) is some(weakness) { return weakness }

  earlier = try most_habitual(try entries.get(entries.size - 2), entries)
  if times_seen(entries, habit_of(earlier)) >= 2 { earlier } else { none }
}

fn most_habitual(entry: Entry, entries: [Entry]) -> Weakness? {
  entry.weaknesses.min_by(weakness => -times_seen(entries, habit_of(weakness)))
}
