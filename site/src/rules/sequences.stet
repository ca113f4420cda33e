// Tells the story of one sighting, as a run of switches.
import ./clues { Sighting }
import ./marks { Mark, mark_of }
import ./recording { has_multiball, meets_multiball }
import ./sifting { Entry }
import ./suspects { Findings }
import ./switches { Switch }

// `gap` is the time since the closure before. The first step has none, and nor does a miss.
pub data Step { switch: Switch, mark: Mark, gap: Int? = none }

pub data Sequence { at: Int, steps: List<Step>, is_multiball: Bool }

fn step_for(entries: [Entry], i: Int) -> Step {
  gap = if i > 0 { some(entries[i].at - entries[i - 1].at) } else { none }
  Step { switch: entries[i].switch, mark: mark_of(entries[i].verdict), gap }
}

// The sighting, along with the ball's hit before it and its hit after, where those are known.
pub fn sequence_of(findings: Findings, sighting: Sighting) -> Sequence {
  require 0 <= sighting.first < sighting.last < findings.journal.entries.size
  spec journal = findings.journal
  claim result.is_multiball == has_multiball(
    journal.balls,
    journal.entries[sighting.first].at,
    journal.entries[sighting.last].at,
  )

  entries = findings.journal.entries
  start = entries[sighting.first]
  if meets_multiball(findings.journal.balls, start.at, entries[sighting.last].at) {
    // Only a bounce is seen in multiball, and other balls' hits are no part of it.
    own = entries[sighting.first..=sighting.last].filter(entry => entry.switch == start.switch)
    steps = List.filled_by(own.size, i => step_for(own, i))
    return Sequence { at: start.at, steps, is_multiball: true }
  }

  lead_in = findings.hops.first_where(hop => hop.from < sighting.first <= hop.to)
  lead_out = findings.hops.first_where(hop => hop.from <= sighting.last < hop.to)
  steps =
    steps_between(findings, lead_in?.from else sighting.first, lead_out?.to else sighting.last)
  Sequence { at: start.at, steps, is_multiball: false }
}

fn steps_between(findings: Findings, first: Int, last: Int) -> List<Step> {
  run = findings.journal.entries[first..=last]
  var steps: List<Step> = [step_for(run, 0)]
  for i in 1..run.size {
    for miss in findings.misses {
      if miss.hop.to == first + i { steps.push(Step { switch: miss.switch, mark: :miss }) }
    }

    steps.push(step_for(run, i))
  }

  steps
}
