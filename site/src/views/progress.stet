// What lasts from wall to wall: the learner's level, her habits and her murals.
import ../rules/geometry { wall_height, wall_width }
import ../rules/levels { Level, standard_at, top_level }
import ../rules/logbook { Entry, Habit, habit_of, recent, times_seen }
import ../rules/practice { logbook_limit }
import ./painting { Painting }
import ./start_over { StartOver }
import ./words { centimeters }

table name_of(habit: Habit) -> Str {
  :drift => "Drift"
  :twins => "Similar scribbles"
  :gaps  => "Empty stretches"
}

pub view LevelLadder(level: Level) {
  <p class="level">
    <span class="rungs" aria-hidden="true">
      for rung in 1..=top_level {
        <span class.reached={rung <= level} style.height="{30 + 10 * rung}%"></span>
      }
    </span>
    <span>"Level {level} of {top_level}: "<b>{standard_at(level).title}</b></span>
  </p>
}

pub view Habits(logbook: List<Entry>) {
  <section class="habits">
    <h2>"Your habits lately"</h2>
    <ul>
      for habit in Habit.all {
        <li>
          <b>{name_of(habit)}</b>
          for entry in recent(logbook) {
            <span class="tally" class.seen={entry.shows(habit)}></span>
          }
          <span class="muted">
            " on {times_seen(logbook, habit)} of {recent(logbook).size.with_noun("wall")}"
          </span>
        </li>
      }
    </ul>
  </section>
}

pub view Logbook(logbook: List<Entry>) {
  <section class="logbook">
    <header>
      <h2>"Your walls, as you first painted them"</h2>
      <StartOver/>
    </header>
    if logbook.size >= logbook_limit {
      <p class="muted">"The logbook keeps your latest {logbook_limit} walls."</p>
    }
    <ol>
      for entry in logbook.reversed() { <LogEntry entry={entry}/> }
    </ol>
  </section>
}

view LogEntry(entry: Entry) {
  live habits = entry.weaknesses.map(weakness => name_of(habit_of(weakness)))

  <li>
    <svg
      class="plaster"
      viewBox="0 0 {wall_width} {wall_height}"
      role="img"
      aria-label="Your {entry.motif.design.name}"
    >
      <Painting sketch={entry.motif.through(entry.marks)} name={entry.number}/>
    </svg>
    <p>
      <b>"Wall {entry.number}"</b>" {centimeters(entry.average_miss)}"
      if entry.has_passed() { <span class="success">", passed"</span> }
      if entry.strays is some(count) and count > 0 { ", {count.with_noun("stray")}" }
    </p>
    <small class="muted">
      if @habits.is_empty() { "No pattern" } else { {@habits.join(" · ")} }
    </small>
  </li>
}
