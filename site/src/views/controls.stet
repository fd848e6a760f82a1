// What's under the figures while she works: what to do now, and the buttons to do it with.
import icons { Icon }
import ../rules/practice { Practice }
import ../rules/wall { point_count }
import ./actions

pub view Controls(practice: Practice) {
  <div class="controls">
    <div>
      <p class="prompt" role="status">{prompt_for(practice)}</p>
      <p class="muted progress">
        "{practice.mark_count()} of {point_count} points marked. Drag a mark to move it."
      </p>
    </div>
    <div class="row">
      <button class="ghost" disabled={not practice.can_undo()} on.click={actions.undo()}>
        <Icon name={icons.undo_2}/>"Undo"
      </button>
      <button
        class.primary={practice.next_point() is none and not practice.can_step_back()}
        disabled={not practice.can_go_to(practice.patch + 1)}
        on.click={actions.next_patch()}
      >
        "Next patch"<Icon name={icons.arrow_right}/>
      </button>
      <button
        class.primary={practice.can_step_back()}
        disabled={not practice.can_step_back()}
        on.click={actions.step_back()}
      >
        <Icon name={icons.footprints}/>"Step Back"
      </button>
    </div>
  </div>
}

fn prompt_for(practice: Practice) -> Text {
  match practice.next_point() {
    some(0) => "Find blue point 1 in Fig. 1, and mark the same spot in Fig. 2."
    some(index) => "Mark point {index + 1}. Which scribbles is it near?"
    none if practice.is_touching_up() => "That’s all three. Step back and see how you did."
    none if practice.can_step_back() => "That’s the whole line. Step back and see how you did."
    none => "This patch is done. Move the lift when you’re happy with it."
  }
}
