// Joins the selected switch to those that most often fire before and after it.
import ../bench
import ../machine/layout { Curve, arc, guide, place }
import ../rules/figures { Focus, Side, neighbors }
import ../rules/paths { is_guided }
import ../rules/switches { Switch }

const most_flows = 3

fn link(from: Switch, to: Switch) -> Curve {
  if is_guided(from, to) { guide(from, to) } else { arc(place(from), place(to)) }
}

pub view Flows(focus: Focus, side: Side) {
  live found = neighbors(bench.findings, focus, side).filter(it => it.switch != focus.switch)

  for neighbor in @found[..min(@found.size, most_flows)] {
    curve = match side {
      :before => link(neighbor.switch, focus.switch)
      :after => link(focus.switch, neighbor.switch)
    }
    share = F64(neighbor.bar.total()) / F64(@found[0].bar.total())
    <path class="traffic is-{side.name}" d={curve.svg()} stroke-width={1.5 + 3.0 * share}/>
  }
}
