// Follows a lone ball from hit to hit, and finds the switches that stayed silent as it crossed
// them.
import ./paths { is_unavoidable, unavoidable_between }
import ./recording { has_one_ball, is_single_ball }
import ./sifting { Journal }
import ./switches { Switch }

// One ball's trip from an accepted hit to the next. Both are positions in the journal's entries.
pub data Hop { from: Int, to: Int }

pub data Miss { switch: Switch, hop: Hop }

spec fn joins_two_hits(journal: Journal, hop: Hop) -> Bool {
  0 <= hop.from < hop.to < journal.entries.size
    and journal.entries[hop.from].verdict == :accepted
    and journal.entries[hop.to].verdict == :accepted
    and every i in hop.from + 1..hop.to { journal.entries[i].verdict != :accepted }
}

spec fn is_lone_ball_hop(journal: Journal, hop: Hop) -> Bool {
  joins_two_hits(journal, hop)
    and has_one_ball(journal.balls, journal.entries[hop.from].at, journal.entries[hop.to].at)
}

// With several balls in play, two hits in a row may come from different balls, so they're no hop.
pub fn find_hops(journal: Journal) -> List<Hop> {
  claim every hop in result { is_lone_ball_hop(journal, hop) }

  var hops = List<Hop>()
  for to, entry in journal.entries {
    if entry.verdict != :accepted { continue }
    from = journal.entries[..to].find_last_where(other => other.verdict == :accepted) else continue
    if is_single_ball(journal.balls, journal.entries[from].at, entry.at) {
      hops.push(Hop { from, to })
    }
  }

  hops
}

pub fn find_misses(journal: Journal) -> List<Miss> {
  // Every route between the two recorded hits crosses the switch that's blamed.
  claim every miss in result {
    is_lone_ball_hop(journal, miss.hop)
      and is_unavoidable(
        miss.switch,
        journal.entries[miss.hop.from].switch,
        journal.entries[miss.hop.to].switch,
      )
  }

  var misses = List<Miss>()
  for hop in find_hops(journal) {
    (from, to) = (journal.entries[hop.from].switch, journal.entries[hop.to].switch)
    for switch in unavoidable_between(from, to) { misses.push(Miss { switch, hop }) }
  }

  misses
}

// Take any moment at which two balls are in play. No miss rests on a stretch that includes it.
pub proof fn multiball_blames_nobody(journal: Journal, at: Int, first: Size, second: Size) {
  require first < second < journal.balls.size
  require journal.balls[first].served <= at <= journal.balls[first].drained
  require journal.balls[second].served <= at <= journal.balls[second].drained
  claim every miss in find_misses(journal) {
    at < journal.entries[miss.hop.from].at or journal.entries[miss.hop.to].at < at
  }
}
