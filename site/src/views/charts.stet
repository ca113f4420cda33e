// The charts of the switch that's selected.
import widgets/range_slider { Range }
import ../bench
import ../rules/figures {
  Bar, Focus, Side, by_minute, gap_edges, gaps, minutes_per_column, multiball_stretches, neighbors,
}
import ../rules/marks { Mark }
import ../rules/recording { Stretch, minute }
import ../rules/switches { Switch }
import ./bars { Column, Columns, RowBar, describe }
import ./wording { lapse }

const most_neighbors = 5

pub view Charts(focus: Focus, edit minutes: Range) {
  <ul class="legend">
    for mark in Mark.all {
      if mark == :by_hand and not bench.findings.journal.has_presses() { continue }
      <li class="is-{mark.name}">{mark.label}</li>
    }
    <li class="multiball">"multiball, when no miss is counted"</li>
    if not bench.pauses.is_empty() { <li class="pause">"paused"</li> }
  </ul>
  <div class="pair">
    <Neighbors focus={focus} side={:before}/>
    <Neighbors focus={focus} side={:after}/>
  </div>
  <Gaps focus={focus}/>
  <Minutes switch={focus.switch} minutes={edit @minutes}/>
}

view Neighbors(focus: Focus, side: Side) {
  var shows_all = false
  live found = neighbors(bench.findings, focus, side)

  others = @found[min(@found.size, most_neighbors)..]
  shown = if @shows_all { @found.size } else { @found.size - others.size }

  <figure class={side.name}>
    <figcaption>
      <h3 class="is-{side.name}">"What fired {side.name}"</h3><small>"with one ball in play"</small>
    </figcaption>
    <div class="neighbors">
      for neighbor in @found[..shown] {
        <button
          class="plain neighbor"
          aria-label="{neighbor.switch.label} fired {side.name}: {describe(neighbor.bar)}"
          data-tip={describe(neighbor.bar)}
          on.click={bench.select(neighbor.switch)}
        >
          <span class="name">{neighbor.switch.label}</span>
          <RowBar bar={neighbor.bar} most={@found[0].bar.total()}/>
          <span class="number">"{neighbor.bar.total()}"</span>
        </button>
      }
      if @found.is_empty() { <small>"Nothing, in these minutes."</small> }
      if not others.is_empty() {
        <button class="link more" aria-expanded={@shows_all} on.click={@shows_all = not @shows_all}>
          if @shows_all {
            "Show fewer"
          } else {
            "and {others.sum(it => it.bar.total())} more, on {others.size.with_noun("other switch", "other switches")}"
          }
        </button>
      }
    </div>
  </figure>
}

fn gap_column(i: Int, bar: Bar) -> Column {
  tick = lapse(gap_edges[i])
  name = if gap_edges.get(i + 1) is some(next) {
    "{tick} to under {lapse(next)}"
  } else {
    "{tick} or more"
  }

  Column { bar, tick, name }
}

view Gaps(focus: Focus) {
  live bars = gaps(bench.findings.journal.played, focus)

  <figure class="gaps">
    <figcaption>
      <h3>"Gaps between hits"</h3>
      <small>"since this switch last closed, so bounces pile up on the left"</small>
    </figcaption>
    <Columns id="gaps" columns={List.filled_by(@bars.size, i => gap_column(i, @bars[i]))}/>
  </figure>
}

fn minute_column(i: Int, width: Int, bar: Bar, minutes: Range) -> Column {
  start = i * width
  Column {
    bar,
    tick: "{start}",
    name: "Minutes {start} to {start + width}",
    is_dimmed: not (minutes.low <= start < minutes.high),
  }
}

fn percent_of_session(time: Int) -> F64 { 100.0 * F64(time) / F64(bench.span * minute) }

view Strip(kind: Literal, label: Str, stretches: [Stretch]) {
  <div class="strip" role="img" aria-label={label}>
    for i, stretch in stretches key i {
      <span
        class={kind}
        style.left="{percent_of_session(stretch.from)}%"
        style.width="{percent_of_session(stretch.to - stretch.from)}%"
      ></span>
    }
  </div>
}

view Minutes(switch: Switch, edit minutes: Range) {
  live bars = by_minute(bench.findings, switch)
  live stretches = multiball_stretches(bench.findings.journal.balls)

  width = minutes_per_column(bench.findings.journal.end)

  <figure class="minutes">
    <figcaption>
      <h3>"Minutes since power-on"</h3><small>"drag the ends to narrow the charts above"</small>
    </figcaption>
    <Columns
      id="minutes"
      columns={List.filled_by(@bars.size, i => minute_column(i, width, @bars[i], @minutes))}
    />
    <Strip
      kind="multiball"
      label="{@stretches.size.with_noun("stretch", "stretches")} of multiball"
      stretches={@stretches}
    />
    if not bench.pauses.is_empty() {
      <Strip
        kind="pause"
        label={bench.pauses.size.with_noun("pause", "pauses")}
        stretches={bench.pauses}
      />
    }
    <range_slider.Slider
      aria-label="Minutes to chart"
      low_label="From minute"
      high_label="To minute"
      min={0}
      max={bench.span}
      step={width}
      value={edit @minutes}
    />
  </figure>
}
