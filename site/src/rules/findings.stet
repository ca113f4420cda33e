// All that the detective finds in one journal.
import ./bursts { is_longest_burst }
import ./chances { chances_of }
import ./clues { Charge, Sighting, Symptom, find_clues, has_closure, has_miss, is_supported, shows }
import ./misses { Hop, Miss, are_the_hops, are_the_misses, find_hops, find_misses }
import ./sifting { Journal }
import ./suspects { Suspect, gather }
import ./switches { Switch }

part proofs/findings

// Only `investigate` makes these, and whatever the page shows is read from them.
pub type Findings {
  pub readonly journal: Journal,
  pub readonly hops: List<Hop>,
  pub readonly misses: List<Miss>,
  pub readonly suspects: List<Suspect>,
}
  claim are_the_hops(@journal, @hops)
  claim are_the_misses(@journal, @misses)
  claim @suspects.all_distinct(suspect => suspect.charge)
  claim every suspect in @suspects { is_supported(@journal, suspect.charge, suspect.sightings) }
  claim every suspect in @suspects {
    suspect.chances == chances_of(@journal, suspect.charge, suspect.sightings.size)
  }
  claim every suspect in @suspects {
    is_longest_burst(@journal, suspect.charge, suspect.sightings, suspect.longest_burst)
  }
  // Nothing that was found is left out of the evidence.
  claim every miss in @misses {
    any suspect in @suspects {
      any sighting in suspect.sightings { has_miss(suspect.charge, sighting, miss) }
    }
  }
  claim every i, entry in @journal.played {
    if entry.verdict is :bounce | :phantom {
      any suspect in @suspects {
        any sighting in suspect.sightings {
          has_closure(suspect.charge, sighting, @journal.played, i)
        }
      }
    }
  }

// Patterns come before stray sightings. Misses lead, since those are what cost the player points.
pub fn investigate(take journal: Journal) -> Findings {
  claim never panics
  claim terminates
  claim identical(result.journal, old journal)

  misses = find_misses(journal)
  suspects = gather(journal, find_clues(journal, misses))
    .sorted_by(it => (not it.is_pattern(), Int(it.charge.symptom), -it.sightings.size))
  Findings { hops: find_hops(journal), journal, misses, suspects }
}

pub fn Findings.suspect_for(self, charge: Charge) -> read Suspect? {
  @suspects.first_where(suspect => suspect.charge == charge)
}

// The first symptom that the switch shows as a pattern.
pub fn Findings.symptom_of(self, switch: Switch) -> Symptom? {
  claim (result is none)
    == every it in @suspects { it.charge.switch != switch or not it.is_pattern() }
  claim result is none or any it in @suspects {
    it.charge.switch == switch and it.is_pattern() and it.charge.symptom == result
  }

  @suspects.first_where(it => it.charge.switch == switch and it.is_pattern())?.charge.symptom
}

// Whether the restorer can be told that the machine is well. A narrowed window lets bounces or
// phantoms pass for hits, so then it means nothing that no pattern was found.
pub fn Findings.is_all_clear(self) -> Bool {
  not @journal.windows.is_narrowed() and not @suspects.any(suspect => suspect.is_pattern())
}

// A silent switch leaves no time in the log, so a miss goes by the hit before it.
pub fn Findings.time_of(self, miss: Miss) -> Int { @journal.played[miss.hop.from].at }
