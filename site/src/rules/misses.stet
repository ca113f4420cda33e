// Follows a lone ball from hit to hit, and finds the switches that stayed silent as it crossed
// them.
import ./paths { Crossings, had_to_cross }
import ./recording { has_one_ball }
import ./sifting { Journal }
import ./switches { Switch }

// One ball's trip from an accepted hit to the next. Both are positions in the journal's `played`.
pub data Hop { from: Int, to: Int }

pub data Miss { switch: Switch, hop: Hop }

pub spec fn joins_two_hits(journal: Journal, hop: Hop) -> Bool {
  0 <= hop.from < hop.to < journal.played.size
    and journal.played[hop.from].verdict == :accepted
    and journal.played[hop.to].verdict == :accepted
    and every i in hop.from + 1..hop.to { journal.played[i].verdict != :accepted }
}

pub spec fn is_lone_ball_hop(journal: Journal, hop: Hop) -> Bool {
  joins_two_hits(journal, hop)
    and journal.played[hop.from].spell == journal.played[hop.to].spell
    and has_one_ball(journal.balls, journal.played[hop.from].at, journal.played[hop.to].at)
}

// The lone ball had to cross the switch to get from the one hit to the next, and it didn't close.
// If both hits are on one switch, the ball may never have left it.
pub spec fn is_miss(journal: Journal, miss: Miss) -> Bool {
  is_lone_ball_hop(journal, miss.hop)
    and journal.played[miss.hop.from].switch != journal.played[miss.hop.to].switch
    and (every i in miss.hop.from + 1..miss.hop.to { journal.played[i].switch != miss.switch })
    and had_to_cross(
      miss.switch,
      journal.played[miss.hop.from].switch,
      journal.played[miss.hop.to].switch,
    )
}

pub spec fn are_the_hops(journal: Journal, hops: [Hop]) -> Bool {
  (every hop in hops { is_lone_ball_hop(journal, hop) })
    and every hop: Hop {
      if is_lone_ball_hop(journal, hop) { hops.has(hop) }
    }
    and every j in 0..hops.size {
      every i in 0..j { hops[i].to <= hops[j].from }
    }
}

// Each miss is listed once, in time order, and nothing else is listed.
pub spec fn are_the_misses(journal: Journal, misses: [Miss]) -> Bool {
  (every miss in misses { is_miss(journal, miss) })
    and every miss: Miss {
      if is_miss(journal, miss) { misses.has(miss) }
    }
    and every j in 0..misses.size {
      every i in 0..j { comes_before(misses[i], misses[j]) }
    }
}

pub spec fn comes_before(a: Miss, b: Miss) -> Bool {
  a.hop.to <= b.hop.from or (a.hop == b.hop and a.switch != b.switch)
}

// With several balls in play, two hits in a row may come from different balls, so they're no hop.
// Nor are those on either side of a pause, in which the ball's own closures are ignored too.
pub fn find_hops(journal: Journal) -> List<Hop> {
  claim are_the_hops(journal, result)

  var hops = List<Hop>()
  for to, entry in journal.played {
    if entry.verdict != :accepted { continue }
    from = journal.played[..to].find_last_where(other => other.verdict == :accepted) else continue
    if journal.played[from].spell != entry.spell { continue }
    if journal.census.is_single_ball(journal.played[from].at, entry.at) {
      hops.push(Hop { from, to })
    }
  }

  hops
}

// A closure that was set aside is no part of the path, but it may still have been the ball's.
fn silent_switches(edit crossings: Crossings, journal: Journal, hop: Hop) -> List<Switch> {
  proved require is_lone_ball_hop(journal, hop)
  claim every switch: Switch { result.has(switch) == is_miss(journal, Miss { switch, hop }) }
  claim result.all_distinct(it => it)

  (from, to) = (journal.played[hop.from].switch, journal.played[hop.to].switch)
  if from == to { return [] }
  set_aside = journal.played[hop.from + 1..hop.to]
  crossings.between(from, to).filter(switch => set_aside.all(entry => entry.switch != switch))
}

pub fn find_misses(journal: Journal) -> List<Miss> {
  claim are_the_misses(journal, result)

  var misses = List<Miss>(), crossings = Crossings()
  hops = find_hops(journal)
  for done, hop in hops {
    invariant every miss in misses { is_miss(journal, miss) and hops[..done].has(miss.hop) }
    invariant every miss: Miss {
      if is_miss(journal, miss) and hops[..done].has(miss.hop) { misses.has(miss) }
    }

    misses.append(silent_switches(edit crossings, journal, hop).map(switch => Miss { switch, hop }))
  }

  misses
}
