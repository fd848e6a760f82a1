// The two figures, under the wall's heading and a tab for each of its patches.
import icons { Icon }
import widgets/tabs
import ../rules/close_up { close_up_of }
import ../rules/levels { standard_at, stray_limit }
import ../rules/practice { Practice }
import ../rules/wall { patch_count, patch_of }
import ../session
import ./patch_figure { PatchFigure }
import ./wall_figure { WallFigure }
import ./words { centimeters, describe_drill, patch_letter }

const patches = List.filled_by(patch_count, patch => Int(patch))

pub view Figures(practice: Practice) {
  live flagged = practice.shown_strays().map(stray => patch_of(stray.index))

  <div class="heading">
    <hgroup>
      <h2 id="wall-title" tabindex="-1">
        "Wall {practice.wall_number}: the {practice.wall.motif.design.name}"
      </h2>
      <p class="muted brief">{describe_drill(practice.drill)}" "<Limits practice={practice}/></p>
    </hgroup>
    <span class="eyebrow" aria-hidden="true">"Patch"</span>
    <tabs.Tabs
      id="patches"
      aria-label="Patches"
      items={patches}
      selected={Int(practice.patch)}
      disabled={patches.filter(patch => not practice.can_go_to(patch))}
      on.select={session.apply(:go_to(value))}
    >
      view label(patch) {
        <span class="sr-only">"Patch "</span>{patch_letter(patch)}
        if @flagged.has(patch) {
          <span class="flag" role="img" aria-label="has a stray"><Icon name={icons.flag}/></span>
        }
      }
    </tabs.Tabs>
  </div>
  <tabs.Panel id="patches" class="figures">
    <figure>
      <figcaption>
        <b>"Fig. 1"</b>
        if practice.stage.is_stepped_back {
          " From across the street: "<span class="marked">"your line"</span>
          " against "<span class="intended">"the intended one"</span>
        } else {
          " The whole wall, 6 m by 4 m, with the sketch laid over it"
        }
      </figcaption>
      <WallFigure practice={practice}/>
    </figure>
    <figure>
      <figcaption>
        <b>"Fig. 2"</b>" The 1.6 m within your reach"
        if practice.next_point() is some(index) { ". Mark point {index + 1} here." }
      </figcaption>
      // It starts afresh for each touch-up, or its crosshairs could be left on a wiped mark.
      <PatchFigure
        key={if practice.is_touching_up() { practice.touch_up } else { none }}
        seen={close_up_of(practice)}
        on.mark={session.apply(:mark(value.index, value.point))}
      />
    </figure>
  </tabs.Panel>
}

view Limits(practice: Practice) {
  average = centimeters(standard_at(practice.wall_level).allowance)
  worst = centimeters(stray_limit(practice.wall_level))

  if practice.stage.counts {
    "To pass, average within {average}, with no mark over {worst} off."
  } else {
    <span class="uncounted">"This doesn’t count toward your level."</span>
    " Limits: {average} average, {worst} a mark."
  }
}
