// What's under the figures once she has stepped back: the result, and what it means for her level.
import icons { Icon }
import ../rules/levels { passes, standard_at }
import ../rules/practice { Practice }
import ../rules/score { average_miss }
import ../session
import ./words { centimeters }

pub view Verdict(practice: Practice) {
  live miss = average_miss(practice.wall.points, practice.marks)
  live has_passed = passes(@miss, practice.wall_level)
  live is_retry = practice.stage == :later_look

  <div class="verdict">
    <p class="stamp" class.passed={@has_passed and not @is_retry} class.practice={@is_retry}>
      if @is_retry { "Retry" } else if @has_passed { "Passed" } else { "Not yet" }
    </p>
    <div class="summary" tabindex="-1" autofocus>
      <p class="result">
        "Your marks were "<b>{centimeters(@miss)}</b>
        " off on average. This wall allows {centimeters(standard_at(practice.wall_level).tolerance)}."
      </p>
      <p class="muted outcome">{outcome(practice, @has_passed)}</p>
    </div>
    <div class="row">
      <button on.click={session.apply(:retry)}>
        <Icon name={icons.rotate_ccw}/>"Retry this wall"
      </button>
      <button class="primary" on.click={show_report()}>
        "Your tip and next wall"<Icon name={icons.arrow_down}/>
      </button>
    </div>
  </div>
}

fn show_report() {
  Window.scroll_to("report")
  Window.focus("report")
}

fn outcome(practice: Practice, has_passed: Bool) -> Text {
  if practice.stage == :later_look {
    "You’d already seen the answer, so this doesn’t count toward your level."
  } else if practice.level > practice.wall_level {
    "You go up to level {practice.level}, {standard_at(practice.level).title}."
  } else if has_passed {
    "That’s the top level’s standard. Go and hire the lift."
  } else {
    "You stay at level {practice.level}. Pass a new wall at the first try to move on."
  }
}
