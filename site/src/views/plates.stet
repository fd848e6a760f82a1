// The manual's illustrations. Each has the mistake on the left, and the remedy on the right.
import ../rules/geometry { Direction }
import ../rules/glyphs { Glyph }
import ./topics { Topic }

pub view Plate(topic: Topic) {
  <div class="plate">
    match topic {
      :basics => <FixPlate/>
      :drift(way) => <DriftPlate way={way}/>
      :twins => <TwinsPlate/>
      :gaps => <GapsPlate/>
      :strays => <StraysPlate/>
    }
  </div>
}

view FixPlate() {
  <Panel is_right={false} caption="“Near the star” could be anywhere.">
    <Doodle glyph={:star} x={-38} y={18}/>
    <path class="guide" d="M-28-39A58 58 0 0 1 12 48"/>
    <Cross x={-6} y={-30}/><Cross x={14} y={-8}/><Cross x={17} y={36}/>
  </Panel>
  <Panel is_right={true} caption="Level with the star, under the bolt.">
    <Doodle glyph={:star} x={-38} y={18}/><Doodle glyph={:bolt} x={26} y={-34}/>
    <path class="guide" d="M-22 13H40M20-17V34"/>
    <Dot x={20} y={13}/>
  </Panel>
}

view DriftPlate(way: Direction) {
  live arm = way.times(42)
  live slip = way.times(22)

  <Panel is_right={false} caption="From one side, the mark slides.">
    <Doodle glyph={:ring} x={-@arm.x} y={-@arm.y}/>
    <Span way={way} from={-28} to={22} label="a guess"/>
    <Dot x={0} y={0}/><Cross x={@slip.x} y={@slip.y}/>
  </Panel>
  <Panel is_right={true} caption="From both sides, it can’t.">
    <Doodle glyph={:ring} x={-@arm.x} y={-@arm.y}/><Doodle glyph={:spiral} x={@arm.x} y={@arm.y}/>
    <Span way={way} from={-28} to={0} label="½"/><Span way={way} from={0} to={28} label="½"/>
    <Dot x={0} y={0}/>
  </Panel>
}

view TwinsPlate() {
  <Panel is_right={false} caption="The first spiral that you saw.">
    <TwoSpirals/>
    <Dot x={-22} y={32}/><Cross x={58} y={32}/>
  </Panel>
  <Panel is_right={true} caption="The spiral under the crown.">
    <TwoSpirals/>
    <ellipse class="guide" cx="-42" cy="-4" rx="33" ry="53"/>
    <Dot x={-22} y={32}/>
  </Panel>
}

view TwoSpirals() {
  <Doodle glyph={:crown} x={-44} y={-28}/><Doodle glyph={:spiral} x={-42} y={16}/>
  <Doodle glyph={:zigzag} x={40} y={-28}/><Doodle glyph={:spiral} x={38} y={16}/>
}

view GapsPlate() {
  <Panel is_right={false} caption="A guess into the open.">
    <Clearing/>
    <Dot x={0} y={0}/><Cross x={-24} y={10}/>
  </Panel>
  <Panel is_right={true} caption="Where two strings would cross.">
    <Clearing/>
    <path class="guide" d="M-52-26L52 26M-46 30L46-30"/>
    <Dot x={0} y={0}/>
  </Panel>
}

view Clearing() {
  <Doodle glyph={:heart} x={-66} y={-33}/><Doodle glyph={:letter_k} x={66} y={33}/>
  <Doodle glyph={:triangle} x={-58} y={38}/><Doodle glyph={:moon} x={58} y={-38}/>
}

view StraysPlate() {
  <Panel is_right={false} caption="A good average, with one stray.">
    <Arch/>
    <path class="line" d="M-24-30Q-10-30 0 12Q10-30 24-30"/>
    <circle class="ring" cy="12" r="11"/>
    <Dot x={0} y={-35}/><Cross x={0} y={12}/>
  </Panel>
  <Panel is_right={true} caption="Just that patch, marked again.">
    <Arch/>
    <path class="line" d="M-24-30Q0-40 24-30"/>
    <Cross x={0} y={-35}/>
  </Panel>
}

// A line that's sound on both sides of one patch.
view Arch() {
  <rect class="guide" x="-40" y="-50" width="80" height="80"/>
  <path class="line" d="M-78 48Q-66-14-24-30M78 48Q66-14 24-30"/>
  for side in [-1, 1] {
    <Cross x={78 * side} y={48}/><Cross x={58 * side} y={-3}/><Cross x={24 * side} y={-30}/>
  }
}

view Panel(is_right: Bool, caption: Str, children: view()) {
  <figure class.right={is_right}>
    <svg viewBox="-95 -64 190 128" aria-hidden="true">children()</svg>
    <figcaption>
      <b>
        if is_right { "Right. " } else { "Wrong. " }
      </b>
      {caption}
    </figcaption>
  </figure>
}

view Doodle(glyph: Glyph, x: Int, y: Int) {
  <path class="doodle" d={glyph.path} transform="translate({x} {y}) scale(1.6)"/>
}

// A dimension line beside the given direction, whose label stays upright.
view Span(way: Direction, from: Int, to: Int, label: Str) {
  live angle = F64(way.y).atan2(F64(way.x)).to_degrees()
  live clearance = 25 + label.char_count() * 2 * way.y.abs() / 1000

  <g transform="rotate({@angle})">
    <path class="dimension" d="M{from} -7v-12m0 4H{to}m0 -4v12"/>
    <text transform="translate({(from + to) / 2} {-@clearance}) rotate({-@angle})">{label}</text>
  </g>
}

view Dot(x: Int, y: Int) { <circle class="dot" cx={x} cy={y} r="3.5"/> }

view Cross(x: Int, y: Int) {
  <path class="cross" d="M-4-4L4 4M4-4L-4 4" transform="translate({x} {y})"/>
}
