// Gathers the misses, bounces and phantoms into a list of suspects.
import ./chances { chances_of, count_chances, is_chance }
import ./clues {
  Charge, Clue, Sighting, Symptom, are_sound, bounces_in, count_bounces, find_clues, has_closure,
  has_miss, is_burst, shows,
}
import ./misses { Hop, Miss, are_the_hops, are_the_misses, find_hops, find_misses }
import ./sifting { Entry, Journal }
import ./switches { Switch }

part proofs/suspects

// A pattern has to reach both of these. Anything less may be chance, as when two balls hit a busy
// bumper together.
const sightings_for_a_pattern = 3
pub const percent_for_a_pattern = 3

// But no sound switch bounces this many times without a break.
const bounces_for_a_pattern = 10

// `chances` is how many times the symptom could have been seen. `longest_burst` is the most bounces
// in one sighting, and is 0 for the other symptoms.
pub type Suspect {
  pub readonly charge: Charge,
  pub readonly sightings: List<Sighting>,
  pub readonly chances: Int,
  pub readonly longest_burst: Int,
}
  claim 1 <= @sightings.size <= @chances

pub fn Suspect.is_pattern(self) -> Bool {
  if @longest_burst >= bounces_for_a_pattern { return true }
  @sightings.size >= sightings_for_a_pattern
    and 100 * @sightings.size >= percent_for_a_pattern * @chances
}

// Only `investigate` makes these, and whatever the page shows is read from them.
pub type Findings {
  pub readonly journal: Journal,
  pub readonly hops: List<Hop>,
  pub readonly misses: List<Miss>,
  pub readonly suspects: List<Suspect>,
}
  claim are_the_hops(@journal, @hops)
  claim are_the_misses(@journal, @misses)
  claim @suspects.all_distinct(suspect => suspect.charge)
  claim every suspect in @suspects { is_supported(@journal, suspect.charge, suspect.sightings) }
  claim every suspect in @suspects {
    suspect.chances == chances_of(@journal, suspect.charge, suspect.sightings.size)
  }
  claim every suspect in @suspects {
    is_longest_burst(@journal, suspect.charge, suspect.sightings, suspect.longest_burst)
  }
  // Nothing that was found is left out of the evidence.
  claim every miss in @misses {
    any suspect in @suspects {
      any sighting in suspect.sightings { has_miss(suspect.charge, sighting, miss) }
    }
  }
  claim every i, entry in @journal.entries {
    if entry.verdict is :bounce | :phantom {
      any suspect in @suspects {
        any sighting in suspect.sightings {
          has_closure(suspect.charge, sighting, @journal.entries, i)
        }
      }
    }
  }

// There's a sighting, each one is true, and they're in time order and don't overlap.
pub spec fn is_supported(journal: Journal, charge: Charge, sightings: [Sighting]) -> Bool {
  sightings.size > 0
    and (every sighting in sightings { shows(journal, charge, sighting) })
    and every j in 0..sightings.size {
      every i in 0..j { sightings[i].last <= sightings[j].first }
    }
}

pub spec fn is_longest_burst(
  journal: Journal,
  charge: Charge,
  sightings: [Sighting],
  most: Int,
) -> Bool {
  if charge.symptom != :bounce { return most == 0 }
  (any it in sightings { bounces_in(journal.entries, charge.switch, it) == most })
    and every it in sightings { bounces_in(journal.entries, charge.switch, it) <= most }
}

fn find_longest_burst(journal: Journal, charge: Charge, sightings: [Sighting]) -> Int {
  proved require is_supported(journal, charge, sightings)
  claim is_longest_burst(journal, charge, sightings, result)

  if charge.symptom != :bounce { return 0 }
  lengths = sightings.map(burst => count_bounces(journal.entries, charge.switch, burst))
  lengths.max() else panic("a suspect has a sighting")
}

fn sightings_by_charge(journal: Journal, clues: [Clue]) -> Map<Charge, List<Sighting>> {
  proved require are_sound(journal, clues)
  claim every charge, sightings in result { is_supported(journal, charge, sightings) }
  claim every clue in clues {
    result.has(clue.charge) and result[clue.charge].has(clue.sighting)
  }

  var found = Map<Charge, List<Sighting>>()
  for done, clue in clues {
    invariant every charge, sightings in found { is_supported(journal, charge, sightings) }
    invariant every charge, sightings in found {
      every sighting in sightings { clues[..done].has(Clue { charge, sighting }) }
    }

    invariant every earlier in clues[..done] {
      found.has(earlier.charge) and found[earlier.charge].has(earlier.sighting)
    }

    found.get_or_insert(clue.charge, []).push(clue.sighting)
  }

  found
}

fn gather(journal: Journal, clues: [Clue]) -> List<Suspect> {
  proved require are_sound(journal, clues)
  claim result.all_distinct(suspect => suspect.charge)
  claim every suspect in result {
    is_supported(journal, suspect.charge, suspect.sightings)
      and suspect.chances == chances_of(journal, suspect.charge, suspect.sightings.size)
      and is_longest_burst(journal, suspect.charge, suspect.sightings, suspect.longest_burst)
  }

  claim every clue in clues {
    any suspect in result {
      suspect.charge == clue.charge and suspect.sightings.has(clue.sighting)
    }
  }

  sightings_by_charge(journal, clues).map((charge, sightings) => {
    proof each_sighting_was_a_chance(journal, charge, sightings)
    Suspect {
      charge,
      sightings,
      chances: count_chances(journal, charge, sightings.size),
      longest_burst: find_longest_burst(journal, charge, sightings),
    }
  })
}

// Patterns come before stray sightings. Misses lead, since those are what cost the player points.
pub fn investigate(take journal: Journal) -> Findings {
  claim never panics
  claim terminates
  claim identical(result.journal, old journal)

  misses = find_misses(journal)
  suspects = gather(journal, find_clues(journal, misses))
    .sorted_by(it => (not it.is_pattern(), Int(it.charge.symptom), -it.sightings.size))
  Findings { hops: find_hops(journal), journal, misses, suspects }
}

// Take any moment at which two balls are in play. No miss rests on a stretch that includes it.
pub proof fn multiball_blames_nobody(findings: Findings, at: Int, first: Size, second: Size) {
  spec journal = findings.journal

  require first < second < journal.balls.size
  require journal.balls[first].served <= at <= journal.balls[first].drained
  require journal.balls[second].served <= at <= journal.balls[second].drained

  claim every miss in findings.misses {
    at < journal.entries[miss.hop.from].at or journal.entries[miss.hop.to].at < at
  }
}

// Take any closure in play, whatever was made of it. Its switch isn't said to have missed the ball
// between the hit before and the hit after. For those by hand, see `no_miss_spans_a_press`.
pub proof fn closing_is_never_missing(findings: Findings, closure: Size) {
  require closure < findings.journal.entries.size

  claim every miss in findings.misses {
    miss.switch != findings.journal.entries[closure].switch
      or not (miss.hop.from < closure < miss.hop.to)
  }
}

// Take any run of closures in which the hits are all on one switch. The ball needn't have left that
// switch, so however long the run lasts, nobody is said to have missed the ball in it.
pub proof fn staying_put_blames_nobody(findings: Findings, switch: Switch, from: Size, to: Size) {
  require from <= to < findings.journal.entries.size
  require every it in findings.journal.entries[from..=to] {
    it.verdict != :accepted or it.switch == switch
  }

  claim every miss in findings.misses { miss.hop.from < from or to < miss.hop.to }
}

// Take any 10 bounces of a switch with no break. Whatever else the log has, that switch isn't
// passed off as sound.
pub proof fn chatter_is_never_chance(findings: Findings, switch: Switch, run: Sighting) {
  require is_burst(findings.journal.entries, switch, run.first, run.last)
  require bounces_in(findings.journal.entries, switch, run) >= 10

  claim any it in findings.suspects {
    it.charge == (Charge { symptom: :bounce, switch }) and it.is_pattern()
  }

  claim findings.symptom_of(switch) is not none and not findings.is_all_clear()

  // The evidence has this burst, or one that begins with it and so has at least as many bounces.
  what_shows_is_covered(findings, Charge { symptom: :bounce, switch }, run)
  entries = findings.journal.entries
  prove every longer: Sighting {
    if longer.first == run.first and run.last <= longer.last < entries.size {
      bounces_in(entries, switch, longer) >= 10
    }
  }
}

// Whether a suspect has a sighting at this place in its evidence.
pub spec fn is_place(findings: Findings, place: (Int, Int)) -> Bool {
  0 <= place.0 < findings.suspects.size and 0 <= place.1 < findings.suspects[place.0].sightings.size
}

pub spec fn clue_at(findings: Findings, place: (Int, Int)) -> Clue {
  require is_place(findings, place)

  suspect = findings.suspects[place.0]
  Clue { charge: suspect.charge, sighting: suspect.sightings[place.1] }
}

// No miss, bounce or phantom is in the evidence twice, whether of one suspect or of two.
pub proof fn nothing_counts_twice(findings: Findings, one: (Int, Int), other: (Int, Int)) {
  require is_place(findings, one), is_place(findings, other), one != other

  spec a = clue_at(findings, one)
  spec b = clue_at(findings, other)
  spec entries = findings.journal.entries
  claim every miss: Miss {
    not (has_miss(a.charge, a.sighting, miss) and has_miss(b.charge, b.sighting, miss))
  }

  claim every i in 0..entries.size {
    not (has_closure(a.charge, a.sighting, entries, i)
      and has_closure(b.charge, b.sighting, entries, i))
  }
}

// The first symptom that the switch shows as a pattern.
pub fn Findings.symptom_of(self, switch: Switch) -> Symptom? {
  claim (result is none)
    == every it in @suspects { it.charge.switch != switch or not it.is_pattern() }
  claim result is none or any it in @suspects {
    it.charge.switch == switch and it.is_pattern() and it.charge.symptom == result
  }

  @suspects.first_where(it => it.charge.switch == switch and it.is_pattern())?.charge.symptom
}

// Whether the restorer can be told that the machine is well. A narrowed window lets bounces or
// phantoms pass for hits, so then it means nothing that no pattern was found.
pub fn Findings.is_all_clear(self) -> Bool {
  not @journal.windows.is_narrowed() and not @suspects.any(suspect => suspect.is_pattern())
}

// A silent switch leaves no time in the log, so a miss goes by the hit before it.
pub fn Findings.time_of(self, miss: Miss) -> Int { @journal.entries[miss.hop.from].at }
