// The parts of the playfield that never change.
import ../machine/layout { guide, place }
import ../rules/paths { is_guided }
import ../rules/switches { Switch }

pub view Scenery() {
  <g aria-hidden="true">
    <path class="cabinet" d="M6 794 V200 A194 194 0 0 1 394 200 V794 Z"/>
    <Artwork/>
    <path class="wall" d="M362 794 V300"/>
    <Side/>
    <g transform="translate(372 0) scale(-1 1)"><Side/></g>
    for from in Switch.all {
      for to in Switch.all if is_guided(from, to) { <Guide from={from} to={to}/> }
    }
    for switch in Switch.all { <Mechanism switch={switch}/> }
  </g>
}

view Artwork() {
  for radius in [26, 46, 66] { <circle class="art" cx="186" cy="566" r={radius}/> }
  <path class="star" d="M186 546 l5 15 15 5 -15 5 -5 15 -5 -15 -15 -5 15 -5 Z"/>
  <text class="name" x="186" y="660">"STARLING"</text>
}

// The playfield's two sides mirror each other.
view Side() {
  <path class="wall" d="M120 96 V128 M164 96 V128 M42 566 V654 L114 702 M8 690 L150 776"/>
  <path class="sling" d="M86 566 V640 L134 668 Z"/>
  <path class="flipper" d="M126 697 L168 728 a4 4 0 0 1 -4 7 L116 714 a10 10 0 0 1 10 -17 Z"/>
}

view Guide(from: Switch, to: Switch) {
  curve = guide(from, to).svg()

  if from is :left_ramp_entry | :left_ramp_top | :left_ramp_exit | :right_ramp_entry
      | :right_ramp_top {
    <path class="ramp-rails" d={curve}/>
    <path class="ramp" d={curve}/>
  }
  <path class="guide" d={curve}/>
}

view Mechanism(switch: Switch) {
  at = place(switch)

  if switch.kind == :bumper { <circle class="bumper" cx={at.x} cy={at.y} r="25"/> }
  if switch.kind == :target {
    <rect class="target" x={at.x - 15.0} y={at.y - 28.0} width="30" height="7" rx="2"/>
  }
  if switch is :scoop | :popper { <circle class="hole" cx={at.x} cy={at.y} r="21"/> }
}
