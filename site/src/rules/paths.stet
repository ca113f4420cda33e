// Where a ball can go, and which switches it can't avoid on the way.
import ./switches { Switch }

// Whether a ball that has crossed `from` can come to `to` without crossing another switch.
pub fn leads_to(from: Switch, to: Switch) -> Bool {
  is_guided(from, to) or (lets_ball_loose(from) and is_in_the_open(to))
}

// Whether a lane, a ramp or the subway runs straight from one switch to the other.
pub table is_guided(from: Switch, to: Switch) -> Bool {
  :shooter                        | :shooter_gate                 => true
  :shooter_gate or :orbit_top     | :lane_a or :lane_b or :lane_c => true
  :orbit_entry                    | :orbit_top                    => true
  :orbit_top                      | :orbit_exit                   => true
  :left_ramp_entry                | :left_ramp_top                => true
  :left_ramp_top                  | :left_ramp_exit               => true
  :left_ramp_exit                 | :left_inlane                  => true
  :right_ramp_entry               | :right_ramp_top               => true
  :right_ramp_top                 | :right_inlane                 => true
  :scoop                          | :popper                       => true
  :left_outlane or :right_outlane | :outhole                      => true
  _                               | _                             => false
}

// The entries of the ramps and the orbit are among these, since a weak shot rolls back out.
pub table lets_ball_loose(switch: Switch) -> Bool {
  :shooter or :shooter_gate or :orbit_top or :scoop => false
  :left_ramp_top or :left_ramp_exit or :right_ramp_top => false
  :left_outlane or :right_outlane or :outhole => false
  _ => true
}

// Whether a loose ball can reach the switch.
table is_in_the_open(switch: Switch) -> Bool {
  :shooter or :shooter_gate or :lane_a or :lane_b or :lane_c => false
  :left_ramp_top or :left_ramp_exit or :right_ramp_top => false
  :orbit_top or :orbit_exit or :popper => false
  _                                    => true
}

// Whether a ball could leave `from`, cross just the switches in `between`, and come to `to`.
pub spec fn is_route(from: Switch, between: [Switch], to: Switch) -> Bool {
  last = between.last() else return leads_to(from, to)
  leads_to(last, to) and is_route(from, between[..between.size - 1], last)
}

pub spec fn is_unavoidable(switch: Switch, from: Switch, to: Switch) -> Bool {
  every between: List<Switch> {
    if is_route(from, between, to) { between.has(switch) }
  }
}

// Whether `reached` has every switch that a ball can come to straight from this one.
spec fn has_all_after(reached: [Switch], switch: Switch) -> Bool {
  every next: Switch {
    if leads_to(switch, next) { reached.has(next) }
  }
}

fn add_all_after(edit reached: List<Switch>, switch: Switch) {
  claim has_all_after(reached, switch)
  claim reached.size >= old reached.size
  claim every i, earlier in old reached { reached[i] == earlier }

  fresh = Switch.all.filter(next => leads_to(switch, next) and not reached.has(next))
  reached.append(fresh)
}

// The switches that a ball can come to after `from` if it's stopped at `blocked`, nearest first.
fn reachable(from: Switch, blocked: Switch?) -> List<Switch> {
  claim has_all_after(result, from)
  claim every switch in result { switch == blocked or has_all_after(result, switch) }

  var reached = List<Switch>(), done = 0
  add_all_after(edit reached, from)
  while done < reached.size {
    switch = reached[done]
    if switch != blocked { add_all_after(edit reached, switch) }
    done += 1
  }

  reached
}

proof fn detours_are_reached(
  reached: [Switch],
  blocked: Switch,
  from: Switch,
  between: [Switch],
  to: Switch,
) {
  require has_all_after(reached, from)
  require every switch in reached { switch == blocked or has_all_after(reached, switch) }
  claim if is_route(from, between, to) and not between.has(blocked) { reached.has(to) }

  if between.last() is some(last) {
    detours_are_reached(reached, blocked, from, between[..between.size - 1], last)
  }
}

fn cuts_off(switch: Switch, from: Switch, to: Switch) -> Bool {
  claim if result { is_unavoidable(switch, from, to) }

  reached = reachable(from, switch)
  prove every between: List<Switch> {
    if is_route(from, between, to) and not between.has(switch) { reached.has(to) }
  } by {
    detours_are_reached(reached, switch, from, between, to)
  }

  not reached.has(to)
}

// The switches that a ball had to cross between these two, in the order that it met them. If no
// route joins the two, nothing can be said of where the ball went, so there are none.
pub fn unavoidable_between(from: Switch, to: Switch) -> List<Switch> {
  claim every switch in result { is_unavoidable(switch, from, to) }

  if leads_to(from, to) { return [] }
  onward = reachable(from, none)
  if not onward.has(to) { return [] }
  onward.filter(switch => cuts_off(switch, from, to))
}

// If a ball can always get round a switch, its misses leave no trace in the log.
pub fn can_show_misses(switch: Switch) -> Bool {
  sources = Switch.all.filter(from => leads_to(from, switch))
  targets = Switch.all.filter(to => leads_to(switch, to))
  sources.any(from => targets.any(to => not leads_to(from, to) and cuts_off(switch, from, to)))
}
