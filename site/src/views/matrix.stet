// Every switch at once, laid out as it's wired.
import ../bench
import ../rules/switches { Switch }

pub view Matrix() {
  <p>
    "The switches as they're wired, with each one's raw closures in the whole session. "
    "Those that share a wire with the selected switch are lighter, and could set it off."
  </p>
  <div class="matrix">
    for switch in Switch.all { <Cell switch={switch}/> }
  </div>
}

view Cell(switch: Switch) {
  live closures = bench.findings.journal.played_and_pressed.count(entry => entry.switch == switch)

  <button
    class="plain cell is-{bench.findings.symptom_of(switch)?.name else "sound"}"
    class.wired={switch.row() == bench.selected.row() or switch.column() == bench.selected.column()}
    style.grid-area="{switch.row()} / {switch.column()}"
    aria-pressed={switch == bench.selected}
    on.click={bench.select(switch)}
  >
    <span class="token">"{switch.number}"</span>
    <span>{switch.label} <small>{@closures.with_noun("closure", "closures")}</small></span>
  </button>
}
