// The stacked bars that every chart is made of.
import widgets/list_keys
import ../rules/figures { Bar }

pub fn describe(bar: Bar) -> Text {
  if bar.total() == 0 { return "none" }
  bar.parts().map(((mark, count)) => "{count} {mark.label}").join(", ")
}

fn percent_of(bar: Bar, most: Int) -> F64 { 100.0 * F64(bar.total()) / F64(most) }

view Parts(bar: Bar) {
  for (mark, count) in bar.parts() key mark {
    <span class="part is-{mark.name}" style.flex-grow="{count}"></span>
  }
}

pub view RowBar(bar: Bar, most: Int) {
  <span class="across" style.width="{percent_of(bar, most)}%"><Parts bar={bar}/></span>
}

// `tick` goes under the column's left edge, and `name` says what the whole column covers.
pub data Column { bar: Bar, tick: Text, name: Text, is_dimmed: Bool = false }

// Tab stops at one column, and the arrows go to the others, so that each one's tooltip can be read.
pub view Columns(id: Literal, columns: [Column]) {
  var current: Size = 0

  most = max(1, columns.map(column => column.bar.total()).max() else 0)

  <div
    class="plot"
    on.keydown={
      // With these, an arrow is the browser's Back or Forward.
      if event.alt or event.meta { return }
      move = list_keys.move_for(event.key, :row) else return
      event.prevent_default()
      next = list_keys.item_after(move, @current, columns.size, :stop, _ => true) else return
      Window.focus("{id}-{next}")
    }
  >
    for i, column in columns key i {
      summary = "{column.name}: {describe(column.bar)}"
      <div
        id="{id}-{i}"
        class="column"
        class.dimmed={column.is_dimmed}
        role="img"
        aria-label={summary}
        data-tip={summary}
        tabindex={if i == @current { 0 } else { -1 }}
        on.focus={@current = i}
      >
        <span class="upright" style.height="{percent_of(column.bar, most)}%">
          if column.bar.total() > 0 { <b>"{column.bar.total()}"</b> }
          <Parts bar={column.bar}/>
        </span>
        <span class="tick">{column.tick}</span>
      </div>
    }
  </div>
}
