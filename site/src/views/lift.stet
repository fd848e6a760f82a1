// The scissor lift, which stands on the sidewalk with its platform just under a patch.
import ../rules/geometry { Patch, reach, wall_height }

const chassis_top = wall_height + 200
const platform_height = 150
const arm_pairs = 4

pub view Lift(patch: Patch) {
  live rail = patch.top + reach + 30
  live deck = @rail + platform_height

  <g class="lift" style.translate="{patch.center().x}px 0">
    <path class="arms" d={arms_from(@deck)}/>
    <g class="platform" style.translate="0 {@rail}px">
      <path class="rails" d="M-520 110V0H520V110M-175 0V110M175 0V110"/>
      <rect x="-550" y="100" width="1100" height="90" rx="14"/>
    </g>
    <rect class="chassis" x="-500" y={chassis_top} width="1000" height="105" rx="24"/>
    <circle cx="-340" cy={chassis_top + 105} r="52"/>
    <circle cx="340" cy={chassis_top + 105} r="52"/>
  </g>
}

fn arms_from(deck: Int) -> Text {
  rise = (chassis_top - deck) / arm_pairs
  List
    .filled_by(arm_pairs, i => "M-380 {deck + i * rise}l760 {rise}m0 {-rise}l-760 {rise}")
    .join("")
}
