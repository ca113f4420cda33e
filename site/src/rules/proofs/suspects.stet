// Shows that a suspect has no more sightings than chances, and that the evidence leaves nothing
// out.
part of suspects

// Sightings that don't overlap begin at different entries.
proof fn starts_are_counted(
  entries: [Entry],
  sightings: [Sighting],
  end: Int,
  counts: fn(Entry) -> Bool,
) {
  require 0 <= end <= entries.size
  require every it in sightings {
    0 <= it.first < end and it.first < it.last and counts(entries[it.first])
  }

  require every j in 0..sightings.size {
    every i in 0..j { sightings[i].last <= sightings[j].first }
  }

  claim sightings.size <= entries[..end].count(counts)
  decreases end

  if sightings.last() is some(latest) {
    rest = if latest.first == end - 1 { sightings[..sightings.size - 1] } else { sightings }
    starts_are_counted(entries, rest, end - 1, counts)
  }
}

// A burst begins at a closure that's no bounce, and a phantom at its partner's hit by a lone ball.
proof fn each_sighting_was_a_chance(journal: Journal, charge: Charge, sightings: [Sighting]) {
  require is_supported(journal, charge, sightings)
  claim sightings.size <= chances_of(journal, charge, sightings.size)

  if charge.symptom == :miss { return }
  entries = journal.entries
  starts_are_counted(entries, sightings, entries.size, it => is_chance(journal, charge, it))
}

pub spec fn is_covered(findings: Findings, charge: Charge, sighting: Sighting) -> Bool {
  any suspect in findings.suspects {
    suspect.charge == charge
      and any it in suspect.sightings { it.first == sighting.first and it.last >= sighting.last }
  }
}

// Whatever the journal shows is in the evidence, though a burst may go on for longer there.
pub proof fn what_shows_is_covered(findings: Findings, charge: Charge, sighting: Sighting) {
  require shows(findings.journal, charge, sighting)
  claim is_covered(findings, charge, sighting)

  entries = findings.journal.entries
  if charge.symptom == :miss {
    miss = Miss { switch: charge.switch, hop: Hop { from: sighting.first, to: sighting.last } }
    prove findings.misses.has(miss)
    prove every suspect in findings.suspects {
      every it in suspect.sightings {
        if has_miss(suspect.charge, it, miss) { suspect.charge == charge and it == sighting }
      }
    }
  } else {
    prove entries[sighting.last].verdict is :bounce | :phantom
    prove every suspect in findings.suspects {
      every it in suspect.sightings {
        if has_closure(suspect.charge, it, entries, sighting.last) {
          suspect.charge == charge and it.first == sighting.first and it.last >= sighting.last
        }
      }
    }
  }
}
