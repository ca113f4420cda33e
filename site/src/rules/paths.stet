// Where a ball can go, and which switches it can't avoid on the way.
import ./switches { Switch }

part proofs/paths

// Whether a ball that has crossed `from` can come to `to` without crossing another switch.
pub fn leads_to(from: Switch, to: Switch) -> Bool {
  is_guided(from, to) or (lets_ball_loose(from) and is_in_the_open(to))
}

// Whether a lane, a ramp or the subway runs straight from one switch to the other.
pub table is_guided(from: Switch, to: Switch) -> Bool {
  :shooter                        | :shooter_gate                 => true
  :shooter_gate or :orbit_top     | :lane_a or :lane_b or :lane_c => true
  :orbit_entry                    | :orbit_top                    => true
  :orbit_top                      | :orbit_exit                   => true
  :left_ramp_entry                | :left_ramp_top                => true
  :left_ramp_top                  | :left_ramp_exit               => true
  :left_ramp_exit                 | :left_inlane                  => true
  :right_ramp_entry               | :right_ramp_top               => true
  :right_ramp_top                 | :right_inlane                 => true
  :scoop                          | :popper                       => true
  :left_outlane or :right_outlane | :outhole                      => true
  _                               | _                             => false
}

// The entries of the ramps and the orbit are among these, since a weak shot rolls back out.
pub table lets_ball_loose(switch: Switch) -> Bool {
  :shooter or :shooter_gate or :orbit_top or :scoop => false
  :left_ramp_top or :left_ramp_exit or :right_ramp_top => false
  :left_outlane or :right_outlane or :outhole => false
  _ => true
}

// Whether a loose ball can reach the switch.
table is_in_the_open(switch: Switch) -> Bool {
  :shooter or :shooter_gate or :lane_a or :lane_b or :lane_c => false
  :left_ramp_top or :left_ramp_exit or :right_ramp_top => false
  :orbit_top or :orbit_exit or :popper => false
  _                                    => true
}

// Whether a ball could leave `from`, cross just the switches in `between`, and come to `to`.
pub spec fn is_route(from: Switch, between: [Switch], to: Switch) -> Bool {
  last = between.last() else return leads_to(from, to)
  leads_to(last, to) and is_route(from, between[..between.size - 1], last)
}

pub spec fn is_unavoidable(switch: Switch, from: Switch, to: Switch) -> Bool {
  every between: List<Switch> {
    if is_route(from, between, to) { between.has(switch) }
  }
}

pub spec fn is_joined(from: Switch, to: Switch) -> Bool {
  any between: List<Switch> { is_route(from, between, to) }
}

// Where no route joins two switches, every switch is unavoidable, and that mustn't count.
pub spec fn had_to_cross(switch: Switch, from: Switch, to: Switch) -> Bool {
  is_joined(from, to) and is_unavoidable(switch, from, to)
}

spec fn is_detour(from: Switch, between: [Switch], to: Switch, blocked: Switch?) -> Bool {
  is_route(from, between, to) and every switch in between { switch != blocked }
}

spec fn can_reach(from: Switch, to: Switch, blocked: Switch?) -> Bool {
  any between: List<Switch> { is_detour(from, between, to, blocked) }
}

fn add_all_after(edit reached: List<Switch>, switch: Switch) {
  proved require reached.all_distinct(it => it)
  claim has_all_after(reached, switch)
  claim reached.size >= old reached.size
  claim every i, earlier in old reached { reached[i] == earlier }
  claim every i in old reached.size..reached.size { leads_to(switch, reached[i]) }
  claim reached.all_distinct(it => it)

  fresh = Switch.all.filter(next => leads_to(switch, next) and not reached.has(next))
  reached.append(fresh)
}

// The switches that a ball can come to after `from` if it's stopped at `blocked`, nearest first.
fn reachable(from: Switch, blocked: Switch?) -> List<Switch> {
  claim every to: Switch { result.has(to) == can_reach(from, to, blocked) }
  claim result.all_distinct(it => it)

  var reached = List<Switch>(), done = 0
  add_all_after(edit reached, from)
  while done < reached.size {
    decreases Switch.all.size - done

    // No switch is listed twice, so the search runs out of them.
    proof pigeonhole_in_range(reached, it => Int(it), 0, Switch.all.size)
    switch = reached[done]
    if switch != blocked { add_all_after(edit reached, switch) }
    done += 1
  }

  proof pigeonhole_in_range(reached, it => Int(it), 0, Switch.all.size)
  prove every to: Switch { reached.has(to) == can_reach(from, to, blocked) } by {
    search_is_exact(reached, from, to, blocked)
  }

  reached
}

fn cuts_off(switch: Switch, from: Switch, to: Switch) -> Bool {
  claim result == not can_reach(from, to, switch)

  not reachable(from, switch).has(to)
}

// The switches that a ball had to cross between these two, in the order that it met them. If no
// route joins the two, nothing can be said of where the ball went, so there are none.
pub fn unavoidable_between(from: Switch, to: Switch) -> List<Switch> {
  claim every switch: Switch { result.has(switch) == had_to_cross(switch, from, to) } by {
    blocking_tells(switch, from, to)
  }

  claim result.all_distinct(it => it)

  if leads_to(from, to) { return [] }
  onward = reachable(from, none)
  if not onward.has(to) { return [] }
  onward.filter(switch => cuts_off(switch, from, to))
}

spec fn are_the_crossings(switches: [Switch], from: Switch, to: Switch) -> Bool {
  (every switch: Switch { switches.has(switch) == had_to_cross(switch, from, to) })
    and switches.all_distinct(it => it)
}

// Remembers each search, since a long log asks about the same two switches thousands of times.
pub type Crossings { known: Map<(Switch, Switch), List<Switch>> = Map() }
  claim every ends, switches in @known { are_the_crossings(switches, ends.0, ends.1) }

pub fn Crossings.new() -> Crossings { Crossings {} }

pub fn Crossings.between(edit self, from: Switch, to: Switch) -> List<Switch> {
  claim are_the_crossings(result, from, to)

  if @known.get((from, to)) is some(switches) { return switches }
  found = unavoidable_between(from, to)
  @known[(from, to)] = found
  found
}

// If a ball can always get round a switch, its misses leave no trace in the log.
pub fn can_show_misses(switch: Switch) -> Bool {
  sources = Switch.all.filter(from => leads_to(from, switch))
  targets = Switch.all.filter(to => leads_to(switch, to))
  sources.any(from => targets.any(to => not leads_to(from, to) and cuts_off(switch, from, to)))
}
