// The playfield diagram, on which each switch is a lamp to click.
import ../bench
import ../replay
import ../machine/layout { place }
import ../rules/clues { Symptom }
import ../rules/figures { Focus, Side }
import ../rules/switches { Switch }
import ./flows { Flows }
import ./replay_layer { Pinball, Trail }
import ./scenery { Scenery }
import ./wording { clock }

pub view Playfield(focus: Focus) {
  <svg id="playfield" class="playfield" viewBox="0 0 400 800" role="group" aria-label="Playfield">
    <Scenery/>
    if replay.showing is some(sequence) {
      <Trail steps={sequence.steps}/>
    } else {
      for side in Side.all { <Flows focus={focus} side={side}/> }
    }
    for switch in Switch.all { <Lamp switch={switch}/> }
    if replay.showing is some(sequence) { <Pinball steps={sequence.steps}/> }
  </svg>
  if replay.showing is some(sequence) {
    <div class="replay-bar">
      <span>"Replay of {clock(sequence.at)}"</span>
      <button class="small" on.click={replay.play(sequence)}>"Again"</button>
      <button class="small" aria-label="Close the replay" on.click={replay.close()}>"Close"</button>
    </div>
  } else {
    <ul class="legend">
      for symptom in Symptom.all { <li class="is-{symptom.name}">{symptom.label}</li> }
      for side in Side.all { <li class="is-{side.name}">"Fired {side.name}"</li> }
    </ul>
  }
}

view Lamp(switch: Switch) {
  live symptom = bench.findings.symptom_of(switch)

  at = place(switch)

  <g
    class="lamp is-{@symptom?.name else "sound"}"
    class.faded={
      replay.showing is some(sequence) and sequence.steps.all(step => step.switch != switch)
    }
    transform="translate({at.x} {at.y})"
    role="button"
    tabindex="0"
    aria-label={switch.label}
    aria-pressed={bench.selected == switch}
    data-tip={
      if @symptom is some(symptom) { "{switch.label}: {symptom.label}" } else { "{switch.label}" }
    }
    on.click={bench.select(switch)}
    on.keydown.enter={bench.select(switch)}
    on.keydown.space.prevent={bench.select(switch)}
  >
    <circle class="halo" r="20"/>
    <circle class="bulb" r="14"/>
    <text>"{switch.number}"</text>
  </g>
}
