// The bare patch within reach.
import ../rules/close_up { CloseUp }
import ../rules/geometry { reach }
import ./scribbles { Scribbles }

pub view PatchFigure(seen: CloseUp) {
  <div class="frame">
    <svg
      class="patch plaster"
      viewBox="{seen.patch.left} {seen.patch.top} {reach} {reach}"
      role="img"
      aria-label="The patch within reach"
    >
      <Scribbles scribbles={seen.scribbles}/>
    </svg>
  </div>
}
