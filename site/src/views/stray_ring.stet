import ../rules/geometry { Point }

pub view StrayRing(mark: Point, radius: Int) {
  <g class="stray-ring" transform="translate({mark.x} {mark.y})">
    <circle r={radius} fill="none" stroke="white" stroke-width={radius * 2 / 5}/>
    <circle r={radius} fill="none" stroke="var(--marked)" stroke-width={radius / 5}/>
  </g>
}
