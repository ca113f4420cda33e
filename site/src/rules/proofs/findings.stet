// Shows that the evidence leaves nothing out.
part of findings

pub spec fn is_covered(findings: Findings, charge: Charge, sighting: Sighting) -> Bool {
  any suspect in findings.suspects {
    suspect.charge == charge
      and any it in suspect.sightings { it.first == sighting.first and it.last >= sighting.last }
  }
}

// Whatever the journal shows is in the evidence, though a burst may go on for longer there.
pub proof fn what_shows_is_covered(findings: Findings, charge: Charge, sighting: Sighting) {
  require shows(findings.journal, charge, sighting)
  claim is_covered(findings, charge, sighting)

  entries = findings.journal.played
  if charge.symptom == :miss {
    miss = Miss { switch: charge.switch, hop: Hop { from: sighting.first, to: sighting.last } }
    prove findings.misses.has(miss)
    prove every suspect in findings.suspects {
      every it in suspect.sightings {
        if has_miss(suspect.charge, it, miss) { suspect.charge == charge and it == sighting }
      }
    }
  } else {
    prove entries[sighting.last].verdict is :bounce | :phantom
    prove every suspect in findings.suspects {
      every it in suspect.sightings {
        if has_closure(suspect.charge, it, entries, sighting.last) {
          suspect.charge == charge and it.first == sighting.first and it.last >= sighting.last
        }
      }
    }
  }
}
