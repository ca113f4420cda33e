// Gathers the misses, bounces and phantoms into a list of suspects.
import ./bursts { find_longest_burst, is_longest_burst }
import ./chances { chances_of, count_chances, is_chance }
import ./clues { Charge, Clue, Sighting, are_sound, is_supported }
import ./sifting { Entry, Journal }

part proofs/suspects

// A pattern has to reach both of these. Anything less may be chance, as when two balls hit a busy
// bumper together.
const sightings_for_a_pattern = 3
pub const percent_for_a_pattern = 3

// But no sound switch bounces this many times without a break.
const bounces_for_a_pattern = 10

// `chances` is how many times the symptom could have been seen. `longest_burst` is the most bounces
// in one sighting, and is 0 for the other symptoms.
pub type Suspect {
  pub readonly charge: Charge,
  pub readonly sightings: List<Sighting>,
  pub readonly chances: Int,
  pub readonly longest_burst: Int,
}
  claim 1 <= @sightings.size <= @chances

pub fn Suspect.is_pattern(self) -> Bool {
  if @longest_burst >= bounces_for_a_pattern { return true }
  @sightings.size >= sightings_for_a_pattern
    and 100 * @sightings.size >= percent_for_a_pattern * @chances
}

fn sightings_by_charge(journal: Journal, clues: [Clue]) -> Map<Charge, List<Sighting>> {
  proved require are_sound(journal, clues)
  claim every charge, sightings in result { is_supported(journal, charge, sightings) }
  claim every clue in clues {
    result.has(clue.charge) and result[clue.charge].has(clue.sighting)
  }

  var found = Map<Charge, List<Sighting>>()
  for done, clue in clues {
    invariant every charge, sightings in found { is_supported(journal, charge, sightings) }
    invariant every charge, sightings in found {
      every sighting in sightings { clues[..done].has(Clue { charge, sighting }) }
    }

    invariant every earlier in clues[..done] {
      found.has(earlier.charge) and found[earlier.charge].has(earlier.sighting)
    }

    found.get_or_insert(clue.charge, []).push(clue.sighting)
  }

  found
}

pub fn gather(journal: Journal, clues: [Clue]) -> List<Suspect> {
  proved require are_sound(journal, clues)
  claim result.all_distinct(suspect => suspect.charge)
  claim every suspect in result {
    is_supported(journal, suspect.charge, suspect.sightings)
      and suspect.chances == chances_of(journal, suspect.charge, suspect.sightings.size)
      and is_longest_burst(journal, suspect.charge, suspect.sightings, suspect.longest_burst)
  }

  claim every clue in clues {
    any suspect in result {
      suspect.charge == clue.charge and suspect.sightings.has(clue.sighting)
    }
  }

  sightings_by_charge(journal, clues).map((charge, sightings) => {
    proof each_sighting_was_a_chance(journal, charge, sightings)
    Suspect {
      charge,
      sightings,
      chances: count_chances(journal, charge, sightings.size),
      longest_burst: find_longest_burst(journal, charge, sightings),
    }
  })
}
