// All of a wall's misses, drawn from one bull's-eye, like the shots on a target.
import ../rules/review { Cause, Miss }

// The picture's rim, in its own units.
const rim = 100.0

// The distances that the rim can stand for, in millimeters.
const ranges = [100, 200, 400, 800, 1600]

table class_for(cause: Cause) -> Literal {
  :mixed_up(_) => "mixed-up"
  :in_gap      => "in-gap"
  :plain       => "beside"
  :misplaced   => "misplaced"
}

// The smallest range that holds four misses in five. The wild ones are left on the rim, so that
// they don't shrink the rest to a dot.
fn range_for(misses: [Miss]) -> Int {
  for range in ranges {
    if 5 * misses.count(miss => miss.offset.length() <= range) >= 4 * misses.size { return range }
  }

  ranges[ranges.size - 1]
}

pub view Grouping(misses: List<Miss>, allowance: Int) {
  live range = range_for(misses)

  <figure>
    <svg
      viewBox="-110 -120 220 230"
      role="img"
      aria-label="Where your marks fell around their points"
    >
      <circle class="rim" r={rim}/>
      <circle class="allowance" r={F64(allowance) * rim / F64(@range)}/>
      <path d="M-105 0H105M0-105V105"/>
      <text y="-109">"{@range / 10} cm or more"</text>
      for i, miss in misses key i {
        span = F64(max(@range, miss.offset.length()))
        <circle
          class="shot {class_for(miss.cause)}"
          cx={F64(miss.offset.x) * rim / span}
          cy={F64(miss.offset.y) * rim / span}
          r="4"
        />
      }
    </svg>
    <figcaption>
      <span class="beside">"By a scribble"</span>
      <span class="in-gap">"In the open"</span>
      <span class="mixed-up">"Wrong twin"</span>
      if misses.any(miss => miss.cause is :misplaced) {
        <span class="misplaced">"Wrong point"</span>
      }
      <span class="allowance">"Allowance"</span>
    </figcaption>
  </figure>
}
