// What's under the figures once she has stepped back: the result, and what it means for her level.
import icons { Icon }
import ../rules/levels { is_within_allowance, standard_at, top_level }
import ../rules/practice { Practice, TouchUp }
import ../rules/score { average_miss, patch_miss }
import ../session
import ./commands
import ./words { centimeters, patch_letter }

pub view Verdict(practice: Practice) {
  live miss = average_miss(practice.wall.points, practice.marks)
  live has_passed = practice.logbook.last()?.has_passed() == true
  live is_retry = practice.stage == :later_look

  <div class="verdict">
    <p class="stamp" class.passed={@has_passed and not @is_retry} class.practice={@is_retry}>
      if practice.touch_up is not none {
        "Touched up"
      } else if @is_retry {
        "Retry"
      } else if @has_passed {
        "Passed"
      } else {
        "Not yet"
      }
    </p>
    <div class="summary" tabindex="-1" autofocus>
      <p class="result">
        "Your marks were "<b>{centimeters(@miss)}</b>
        " off on average. This wall allows {centimeters(standard_at(practice.wall_level).allowance)}."
      </p>
      if practice.touch_up is some(touch_up) { <p class="change">{change(practice, touch_up)}</p> }
      <p>
        <span class="stray-count">{stray_count(practice, @miss, @has_passed)}</span>
        " "<span class="muted outcome">{outcome(practice, @has_passed)}</span>
      </p>
    </div>
    <div class="row">
      <button on.click={commands.undo()}><Icon name={icons.undo_2}/>"Undo"</button>
      <button on.click={retry()}>
        <Icon name={icons.rotate_ccw}/>"Retry this wall"
      </button>
      <button on.click={commands.touch_up()}>
        <Icon name={icons.paintbrush}/>"Touch up patch {patch_letter(practice.patch)}"
      </button>
      <button class="primary" on.click={show_report()}>
        "Your tip and next wall"<Icon name={icons.arrow_down}/>
      </button>
    </div>
  </div>
}

fn retry() {
  session.apply(:retry)
  Window.scroll_to("top")
}

fn show_report() {
  Window.scroll_to("report")
  Window.focus("report")
}

fn change(practice: Practice, touch_up: TouchUp) -> Text {
  before = centimeters(touch_up.miss_before)
  after = centimeters(patch_miss(practice.wall.points, practice.marks, touch_up.patch))
  "Patch {patch_letter(touch_up.patch)} went from {before} to {after}."
}

fn stray_count(practice: Practice, average: Int, has_passed: Bool) -> Text {
  count = practice.shown_strays().size
  if count == 0 { return "No strays." }

  strays = if count == 1 { "One stray" } else { "{count} strays" }
  if not is_within_allowance(average, practice.wall_level) {
    "{strays} as well."
  } else if practice.stage == :later_look {
    "{strays} would have failed the wall, despite a good average."
  } else if has_passed {
    "{strays}, but this wall passed before strays counted."
  } else {
    "{strays} failed the wall, despite a good average."
  }
}

fn outcome(practice: Practice, has_passed: Bool) -> Text {
  if practice.stage == :later_look {
    "You’d already seen the answer, so this doesn’t count toward your level."
  } else if practice.level > practice.wall_level {
    "You go up to level {practice.level}, {standard_at(practice.level).title}."
  } else if practice.level < top_level {
    "You stay at level {practice.level}. Pass a new wall at the first try to move on."
  } else if has_passed and practice.shown_strays().is_empty() {
    // The strays are checked too, since an older tab's save can make a failed wall read as passed.
    "That’s the top level’s standard. Go and hire the lift."
  } else {
    "You stay at level {top_level}. It’s the top level."
  }
}
