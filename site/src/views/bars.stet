// The stacked bars that every chart is made of.
import ../rules/figures { Bar }

pub fn describe(bar: Bar) -> Text {
  if bar.total() == 0 { return "none" }
  bar.parts().map(((mark, count)) => "{count} {mark.label}").join(", ")
}

fn percent_of(bar: Bar, most: Int) -> F64 { 100.0 * F64(bar.total()) / F64(most) }

view Parts(bar: Bar) {
  for (mark, count) in bar.parts() key mark {
    <span class="part is-{mark.name}" style.flex-grow="{count}"></span>
  }
}

pub view RowBar(bar: Bar, most: Int) {
  <span class="across" style.width="{percent_of(bar, most)}%"><Parts bar={bar}/></span>
}

// `tick` goes under the column's left edge, and `name` says what the whole column covers.
pub data Column { bar: Bar, tick: Text, name: Text, is_dimmed: Bool = false }

pub view Columns(columns: [Column]) {
  most = max(1, columns.map(column => column.bar.total()).max() else 0)

  <div class="plot">
    for i, column in columns key i {
      summary = "{column.name}: {describe(column.bar)}"
      <div
        class="column"
        class.dimmed={column.is_dimmed}
        role="img"
        aria-label={summary}
        data-tip={summary}
      >
        <span class="upright" style.height="{percent_of(column.bar, most)}%">
          if column.bar.total() > 0 { <b>"{column.bar.total()}"</b> }
          <Parts bar={column.bar}/>
        </span>
        <span class="tick">{column.tick}</span>
      </div>
    }
  </div>
}
