// What's under the figures once she has stepped back: the result, and what it means for her level.
import icons { Icon }
import ../rules/levels { is_within_allowance, standard_at, top_level }
import ../rules/practice { Practice, TouchUp }
import ../rules/score { average_miss, patch_miss }
import ../rules/wall_result { WallResult, result_of }
import ./actions
import ./words { centimeters, patch_letter }

pub view Verdict(practice: Practice) {
  live miss = average_miss(practice.wall.points, practice.marks)
  live kind = result_of(practice)

  <div class="verdict">
    <p
      class="stamp"
      class.passed={@kind is :passed | :passed_with_strays}
      class.practice={not practice.stage.counts}
    >
      {stamp_for(@kind)}
    </p>
    <div class="summary" tabindex="-1" autofocus>
      <p class="result">
        "Your marks were "<b>{centimeters(@miss)}</b>
        " off on average. This wall allows {centimeters(standard_at(practice.wall_level).allowance)}."
      </p>
      if practice.touch_up is some(touch_up) { <p class="change">{change(practice, touch_up)}</p> }
      <p>
        <span class="stray-count">{stray_count(practice, @kind, @miss)}</span>
        " "<span class="muted outcome">{outcome(practice, @kind)}</span>
      </p>
    </div>
    <div class="row">
      <button on.click={actions.undo()}><Icon name={icons.undo_2}/>"Undo"</button>
      <button on.click={actions.retry()}>
        <Icon name={icons.rotate_ccw}/>"Retry this wall"
      </button>
      <button on.click={actions.touch_up()}>
        <Icon name={icons.paintbrush}/>"Touch up patch {patch_letter(practice.patch)}"
      </button>
      <button class="primary" on.click={actions.show_report()}>
        "Your tip and next wall"<Icon name={icons.arrow_down}/>
      </button>
    </div>
  </div>
}

fn change(practice: Practice, touch_up: TouchUp) -> Text {
  before = centimeters(touch_up.miss_before)
  after = centimeters(patch_miss(practice.wall.points, practice.marks, touch_up.patch))
  "Patch {patch_letter(touch_up.patch)} went from {before} to {after}."
}

table stamp_for(kind: WallResult) -> Str {
  :passed or :passed_with_strays => "Passed"
  :failed                        => "Not yet"
  :retried                       => "Retry"
  :touched_up                    => "Touched up"
}

fn stray_count(practice: Practice, kind: WallResult, average: Int) -> Text {
  count = practice.shown_strays().size
  if count == 0 { return "No strays." }

  strays = if count == 1 { "One stray" } else { "{count} strays" }
  if not is_within_allowance(average, practice.wall_level) { return "{strays} as well." }
  match kind {
    :passed | :passed_with_strays => "{strays}, but this wall passed before strays counted."
    :failed => "{strays} failed the wall, despite a good average."
    :retried | :touched_up => "{strays} would have failed the wall, despite a good average."
  }
}

fn outcome(practice: Practice, kind: WallResult) -> Text {
  level = practice.level
  match kind {
    :retried | :touched_up =>
      "You’d already seen the answer, so this doesn’t count toward your level."
    _ if level > practice.wall_level => "You go up to level {level}, {standard_at(level).title}."
    _ if level < top_level =>
      "You stay at level {level}. Pass a new wall at the first try to move on."
    :passed => "That’s the top level’s standard. Go and hire the lift."
    :passed_with_strays | :failed => "You stay at level {top_level}. It’s the top level."
  }
}
