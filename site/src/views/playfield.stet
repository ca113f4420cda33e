// The playfield diagram, on which each switch is a lamp to click.
import ../bench
import ../machine/layout { place }
import ../rules/suspects { Symptom }
import ../rules/switches { Switch }
import ./scenery { Scenery }

pub view Playfield() {
  <svg class="playfield" viewBox="0 0 400 800" role="group" aria-label="Playfield">
    <Scenery/>
    for switch in Switch.all { <Lamp switch={switch}/> }
  </svg>
  <ul class="legend">
    for symptom in Symptom.all { <li class="is-{symptom.name}">{symptom.label}</li> }
  </ul>
}

view Lamp(switch: Switch) {
  live symptom = bench.findings.symptom_of(switch)

  at = place(switch)

  <g
    class="lamp is-{@symptom?.name else "sound"}"
    transform="translate({at.x} {at.y})"
    role="button"
    tabindex="0"
    aria-label={switch.label}
    aria-pressed={bench.selected == switch}
    data-tip={
      if @symptom is some(symptom) { "{switch.label}: {symptom.label}" } else { "{switch.label}" }
    }
    on.click={bench.select(switch)}
    on.keydown.enter={bench.select(switch)}
    on.keydown.space.prevent={bench.select(switch)}
  >
    <circle class="halo" r="20"/>
    <circle class="bulb" r="14"/>
    <text>"{switch.number}"</text>
  </g>
}
