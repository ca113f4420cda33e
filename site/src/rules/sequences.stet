// Tells the story of one sighting, as a run of switches.
import ./clues { Sighting }
import ./findings { Findings }
import ./marks { Mark, mark_of }
import ./misses { Hop, Miss }
import ./recording { has_multiball, meets_multiball }
import ./sifting { Entry }
import ./switches { Switch }

// `gap` is the time since the closure before. The first step has none, and nor does a miss.
pub data Step { switch: Switch, mark: Mark, gap: Int? = none }

pub data Sequence { at: Int, steps: List<Step>, is_multiball: Bool }

fn step_for(entries: [Entry], i: Int) -> Step {
  gap = if i > 0 { some(entries[i].at - entries[i - 1].at) } else { none }
  Step { switch: entries[i].switch, mark: mark_of(entries[i].verdict), gap }
}

pub spec fn misses_shown(steps: [Step], switch: Switch) -> Int {
  steps.count(step => step.mark == :miss and step.switch == switch)
}

pub spec fn touches(hop: Hop, sighting: Sighting) -> Bool {
  hop.from <= sighting.last and sighting.first <= hop.to
}

// The sighting, along with the ball's hit before it and its hit after, where those are known.
pub fn sequence_of(findings: Findings, sighting: Sighting) -> Sequence {
  require 0 <= sighting.first < sighting.last < findings.journal.played.size
  spec journal = findings.journal
  claim result.is_multiball == has_multiball(
    journal.balls,
    journal.played[sighting.first].at,
    journal.played[sighting.last].at,
  )

  // It shows each of the misses that were found in or beside the sighting once, and no other.
  claim every switch: Switch {
    misses_shown(result.steps, switch)
      == if result.is_multiball {
        0
      } else {
        findings.misses.count(miss => miss.switch == switch and touches(miss.hop, sighting))
      }
  }

  entries = findings.journal.played
  start = entries[sighting.first]
  if meets_multiball(findings.journal.balls, start.at, entries[sighting.last].at) {
    // Only a bounce is seen in multiball, and other balls' hits are no part of it.
    own = entries[sighting.first..=sighting.last].filter(entry => entry.switch == start.switch)
    steps = List.filled_by(own.size, i => step_for(own, i))
    return Sequence { at: start.at, steps, is_multiball: true }
  }

  lead_in = findings.hops.first_where(hop => hop.from < sighting.first <= hop.to)
  lead_out = findings.hops.first_where(hop => hop.from <= sighting.last < hop.to)
  (first, last) = (lead_in?.from else sighting.first, lead_out?.to else sighting.last)
  prove every miss in findings.misses { findings.hops.has(miss.hop) }
  prove every miss in findings.misses {
    touches(miss.hop, sighting) == (first < miss.hop.to <= last)
  }

  Sequence { at: start.at, steps: steps_between(findings, first, last), is_multiball: false }
}

spec fn misses_ending(misses: [Miss], switch: Switch, after: Int, last: Int) -> Int {
  misses.count(miss => miss.switch == switch and after < miss.hop.to <= last)
}

proof fn misses_add_up(misses: [Miss], switch: Switch, first: Int, middle: Int, last: Int) {
  require first <= middle <= last
  claim misses_ending(misses, switch, first, last)
    == misses_ending(misses, switch, first, middle) + misses_ending(misses, switch, middle, last)
}

fn steps_between(findings: Findings, first: Int, last: Int) -> List<Step> {
  claim every switch: Switch {
    misses_shown(result, switch) == misses_ending(findings.misses, switch, first, last)
  }

  run = findings.journal.played[first..=last]
  var steps: List<Step> = [step_for(run, 0)]
  for i in 1..run.size {
    invariant every switch: Switch {
      misses_shown(steps, switch) == misses_ending(findings.misses, switch, first, first + i - 1)
    }

    spec before = steps
    for done, miss in findings.misses {
      invariant every switch: Switch {
        misses_shown(steps, switch)
          == misses_shown(before, switch)
            + misses_ending(findings.misses[..done], switch, first + i - 1, first + i)
      }

      if miss.hop.to == first + i { steps.push(Step { switch: miss.switch, mark: :miss }) }
    }

    prove every switch: Switch {
      misses_shown(steps, switch) == misses_ending(findings.misses, switch, first, first + i)
    } by {
      misses_add_up(findings.misses, switch, first, first + i - 1, first + i)
    }

    steps.push(step_for(run, i))
  }

  steps
}

// The sequence that's offered as evidence of a miss does show that miss.
pub proof fn evidence_shows_its_miss(findings: Findings, miss: Miss) {
  require findings.misses.has(miss)

  spec sighting = Sighting { first: miss.hop.from, last: miss.hop.to }
  claim if sequence_of(findings, sighting) returns sequence {
    not sequence.is_multiball and misses_shown(sequence.steps, miss.switch) >= 1
  }
}
