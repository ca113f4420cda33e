// What's proved of every log's findings: no switch is blamed unfairly, and no chatter is excused.
import ./bursts { bounces_in }
import ./clues { Charge, Clue, Sighting, has_closure, has_miss, is_burst }
import ./findings { Findings, what_shows_is_covered }
import ./misses { Miss }
import ./switches { Switch }

// Take any moment at which two balls are in play. No miss rests on a stretch that includes it.
pub proof fn multiball_blames_nobody(findings: Findings, at: Int, first: Size, second: Size) {
  spec journal = findings.journal

  require first < second < journal.balls.size
  require journal.balls[first].served <= at <= journal.balls[first].drained
  require journal.balls[second].served <= at <= journal.balls[second].drained

  claim every miss in findings.misses {
    at < journal.played[miss.hop.from].at or journal.played[miss.hop.to].at < at
  }
}

// Take any closure in play, whatever was made of it. Its switch isn't said to have missed the ball
// between the hit before and the hit after. For those by hand, see `no_miss_spans_a_press`.
pub proof fn closing_is_never_missing(findings: Findings, closure: Size) {
  require closure < findings.journal.played.size

  claim every miss in findings.misses {
    miss.switch != findings.journal.played[closure].switch
      or not (miss.hop.from < closure < miss.hop.to)
  }
}

// Take any run of closures in which the hits are all on one switch. The ball needn't have left that
// switch, so however long the run lasts, nobody is said to have missed the ball in it.
pub proof fn staying_put_blames_nobody(findings: Findings, switch: Switch, from: Size, to: Size) {
  require from <= to < findings.journal.played.size
  require every it in findings.journal.played[from..=to] {
    it.verdict != :accepted or it.switch == switch
  }

  claim every miss in findings.misses { miss.hop.from < from or to < miss.hop.to }
}

// Take any 10 bounces of a switch with no break. Whatever else the log has, that switch isn't
// passed off as sound.
pub proof fn chatter_is_never_chance(findings: Findings, switch: Switch, run: Sighting) {
  require is_burst(findings.journal.played, switch, run.first, run.last)
  require bounces_in(findings.journal.played, switch, run) >= 10

  claim any it in findings.suspects {
    it.charge == (Charge { symptom: :bounce, switch }) and it.is_pattern()
  }

  claim findings.symptom_of(switch) is not none and not findings.is_all_clear()

  // The evidence has this burst, or one that begins with it and so has at least as many bounces.
  what_shows_is_covered(findings, Charge { symptom: :bounce, switch }, run)
  entries = findings.journal.played
  prove every longer: Sighting {
    if longer.first == run.first and run.last <= longer.last < entries.size {
      bounces_in(entries, switch, longer) >= 10
    }
  }
}

// Whether a suspect has a sighting at this place in its evidence.
pub spec fn is_place(findings: Findings, place: (Int, Int)) -> Bool {
  0 <= place.0 < findings.suspects.size and 0 <= place.1 < findings.suspects[place.0].sightings.size
}

pub spec fn clue_at(findings: Findings, place: (Int, Int)) -> Clue {
  require is_place(findings, place)

  suspect = findings.suspects[place.0]
  Clue { charge: suspect.charge, sighting: suspect.sightings[place.1] }
}

// No miss, bounce or phantom is in the evidence twice, whether of one suspect or of two.
pub proof fn nothing_counts_twice(findings: Findings, one: (Int, Int), other: (Int, Int)) {
  require is_place(findings, one), is_place(findings, other), one != other

  spec a = clue_at(findings, one)
  spec b = clue_at(findings, other)
  spec entries = findings.journal.played
  claim every miss: Miss {
    not (has_miss(a.charge, a.sighting, miss) and has_miss(b.charge, b.sighting, miss))
  }

  claim every i in 0..entries.size {
    not (has_closure(a.charge, a.sighting, entries, i)
      and has_closure(b.charge, b.sighting, entries, i))
  }
}
