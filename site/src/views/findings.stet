// What the marks on this wall say about the learner's habits.
import ../rules/levels { standard_at }
import ../rules/practice { Practice }
import ../rules/review { Finding, review_marks }
import ../rules/strays { Stray, point_taken_for, worst_three }
import ../rules/wall { patch_of }
import ./grouping { Grouping }
import ./words { centimeters, patch_letter }

pub view Findings(practice: Practice) {
  live review = review_marks(practice.wall, practice.marks, practice.wall_level)

  <section class="findings">
    <h2>"What your marks show"</h2>
    <Grouping misses={@review.misses} allowance={standard_at(practice.wall_level).allowance}/>
    <ul>
      for stray in worst_three(practice.shown_strays()) {
        <StrayItem stray={stray} practice={practice}/>
      }
      for i, finding in @review.findings key i {
        <li><b>{headline(finding)}</b>" {evidence(finding)}"</li>
      }
      if @review.findings.is_empty() {
        <li><b>"No pattern."</b>" No drift, mix-up or empty stretch stands out on this wall."</li>
      }
      <li class="muted">"Choose a patch above, from A to F, to see its misses up close."</li>
    </ul>
  </section>
}

view StrayItem(stray: Stray, practice: Practice) {
  live letter = patch_letter(patch_of(stray.index))
  live mark = practice.marks[stray.index]

  <li class="stray">
    <b>"Mark {stray.index + 1} in patch {@letter} is {centimeters(stray.miss)} off."</b>
    if point_taken_for(practice.wall.points, stray.index, @mark, practice.wall_level)
        is some(other) {
      " It’s on point {other + 1}."
    }
  </li>
}

table headline(finding: Finding) -> Str {
  :drift(_)    => "You drift."
  :twins(_, _) => "You confused similar scribbles."
  :gaps(_, _)  => "You got lost in empty stretches."
}

fn evidence(finding: Finding) -> Text {
  match finding {
    :drift(lean) =>
      "Your marks tend to land {lean.direction().words}, by about {centimeters(lean.length())}."
    :twins(1, glyph) => "One mark was measured from the wrong {glyph.noun}."
    :twins(count, glyph) =>
      "{count} marks were measured from a look-alike, starting with the wrong {glyph.noun}."
    :gaps(empty, usual) => "Leaving out any drift or mix-up, you were {centimeters(empty)} off in the open, and {centimeters(usual)} off beside a scribble."
  }
}
