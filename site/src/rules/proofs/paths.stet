// Shows that the search in `reachable` finds just the switches that some route comes to.
part of paths

// Whether `reached` has every switch that a ball can come to straight from this one.
spec fn has_all_after(reached: [Switch], switch: Switch) -> Bool {
  every next: Switch {
    if leads_to(switch, next) { reached.has(next) }
  }
}

proof fn detours_are_reached(
  reached: [Switch],
  blocked: Switch?,
  from: Switch,
  between: [Switch],
  to: Switch,
) {
  require has_all_after(reached, from)
  require every switch in reached { switch == blocked or has_all_after(reached, switch) }
  claim if is_detour(from, between, to, blocked) { reached.has(to) }

  if between.last() is some(last) {
    detours_are_reached(reached, blocked, from, between[..between.size - 1], last)
  }
}

// Whether a ball comes to each of `reached` straight from `from`, or from an earlier one of them.
spec fn are_led_to(reached: [Switch], from: Switch, blocked: Switch?) -> Bool {
  every i, switch in reached {
    leads_to(from, switch)
      or any j in 0..i { reached[j] != blocked and leads_to(reached[j], switch) }
  }
}

spec fn way_to(reached: [Switch], i: Int, from: Switch, blocked: Switch?) -> List<Switch> {
  require 0 <= i < reached.size, are_led_to(reached, from, blocked)
  decreases i
  claim is_detour(from, result, reached[i], blocked) and result.size <= i

  j = reached[..i].find_where(it => it != blocked and leads_to(it, reached[i])) else return []
  way_to(reached, j, from, blocked) + [reached[j]]
}

proof fn search_is_exact(reached: List<Switch>, from: Switch, to: Switch, blocked: Switch?) {
  require reached.size <= Switch.all.size
  require has_all_after(reached, from), are_led_to(reached, from, blocked)
  require every switch in reached { switch == blocked or has_all_after(reached, switch) }
  claim reached.has(to) == can_reach(from, to, blocked)

  prove every between: List<Switch> {
    if is_detour(from, between, to, blocked) { reached.has(to) }
  } by {
    detours_are_reached(reached, blocked, from, between, to)
  }

  if reached.find(to) is some(i) {
    prove is_detour(from, way_to(reached, i, from, blocked), to, blocked)
  }
}

proof fn stops_are_reached(from: Switch, between: [Switch], to: Switch, switch: Switch) {
  require between.size <= 1 << 48
  claim if is_route(from, between, to) and between.has(switch) { can_reach(from, switch, none) }

  if between.last() is some(last) {
    stops_are_reached(from, between[..between.size - 1], last, switch)
  }
}

proof fn blocking_tells(switch: Switch, from: Switch, to: Switch) {
  claim had_to_cross(switch, from, to)
    == (can_reach(from, to, none)
      and can_reach(from, switch, none)
      and not can_reach(from, to, switch))

  prove every between: List<Switch> {
    if is_route(from, between, to) and between.has(switch) { can_reach(from, switch, none) }
  } by {
    stops_are_reached(from, between, to, switch)
  }
}
