// Gathers the misses, bounces and phantoms into a list of suspects.
import ./misses { Hop, Miss, are_the_hops, are_the_misses, find_hops, find_misses }
import ./recording { balls_in_play }
import ./sifting { Entry, Journal }
import ./switches { Switch }

// A pattern has to reach both of these. Anything less may be chance, as when two balls hit a busy
// bumper together.
const sightings_for_a_pattern = 3
const percent_for_a_pattern = 3

pub table Symptom | label: Str {
  miss            | "Misses balls"
  bounce          | "Bounces"
  phantom         | "Phantom hits"
}

// The run of the journal's entries that shows a symptom once, including both ends.
pub data Sighting { first: Int, last: Int }

// `partner` is the switch that a phantom fires with.
pub data Charge { symptom: Symptom, switch: Switch, partner: Switch? = none }

// `chances` is how many times the symptom could have been seen.
pub data Suspect { charge: Charge, sightings: List<Sighting>, chances: Int }

pub fn Suspect.is_pattern(self) -> Bool {
  @sightings.size >= sightings_for_a_pattern
    and 100 * @sightings.size >= percent_for_a_pattern * @chances
}

// Only `investigate` makes these, and whatever the page shows is read from them.
pub type Findings {
  pub readonly journal: Journal,
  pub readonly hops: List<Hop>,
  pub readonly misses: List<Miss>,
  pub readonly suspects: List<Suspect>,
}
  claim are_the_hops(@journal, @hops)
  claim are_the_misses(@journal, @misses)

// A burst of bounces is one sighting, which begins at the closure that set it off.
fn find_bursts(journal: Journal) -> List<Sighting> {
  var starts = Map<Switch, Int>(), bursts = Map<Int, Sighting>()
  for i, entry in journal.entries {
    if entry.verdict == :bounce {
      first = starts.get(entry.switch) else panic("a bounce follows a closure of its switch")
      bursts[first] = Sighting { first, last: i }
    } else {
      starts[entry.switch] = i
    }
  }

  bursts.values()
}

fn find_sightings(journal: Journal, misses: [Miss]) -> Map<Charge, List<Sighting>> {
  var found = Map<Charge, List<Sighting>>()
  for miss in misses {
    charge = Charge { symptom: :miss, switch: miss.switch }
    found.get_or_insert(charge, []).push(Sighting { first: miss.hop.from, last: miss.hop.to })
  }

  for burst in find_bursts(journal) {
    charge = Charge { symptom: :bounce, switch: journal.entries[burst.first].switch }
    found.get_or_insert(charge, []).push(burst)
  }

  for i, entry in journal.entries {
    if entry.verdict != :phantom { continue }
    charge = Charge {
      symptom: :phantom,
      switch: entry.switch,
      partner: journal.entries[i - 1].switch,
    }

    found.get_or_insert(charge, []).push(Sighting { first: i - 1, last: i })
  }

  found
}

pub fn lone_ball_hits(journal: Journal, switch: Switch?) -> List<Entry> {
  journal.entries.filter(
    entry => entry.switch == switch
      and entry.verdict == :accepted
      and balls_in_play(journal.balls, entry.at) == 1
  )
}

fn count_chances(journal: Journal, charge: Charge, sightings: Int) -> Int {
  match charge.symptom {
    :miss => lone_ball_hits(journal, charge.switch).size + sightings
    :bounce =>
      journal.entries.count(entry => entry.switch == charge.switch and entry.verdict != :bounce)
    :phantom => lone_ball_hits(journal, charge.partner).size
  }
}

// Patterns come before stray sightings. Misses lead, since those are what cost the player points.
pub fn investigate(take journal: Journal) -> Findings {
  claim identical(result.journal, old journal)

  misses = find_misses(journal)
  suspects = find_sightings(journal, misses)
    .map((charge, sightings) => Suspect {
      charge,
      sightings,
      chances: count_chances(journal, charge, sightings.size),
    })
    .sorted_by(it => (not it.is_pattern(), Int(it.charge.symptom), -it.sightings.size))
  Findings { hops: find_hops(journal), journal, misses, suspects }
}

// Take any moment at which two balls are in play. No miss rests on a stretch that includes it.
pub proof fn multiball_blames_nobody(findings: Findings, at: Int, first: Size, second: Size) {
  spec journal = findings.journal

  require first < second < journal.balls.size
  require journal.balls[first].served <= at <= journal.balls[first].drained
  require journal.balls[second].served <= at <= journal.balls[second].drained

  claim every miss in findings.misses {
    at < journal.entries[miss.hop.from].at or journal.entries[miss.hop.to].at < at
  }
}

// The first symptom that the switch shows as a pattern.
pub fn Findings.symptom_of(self, switch: Switch) -> Symptom? {
  @suspects.first_where(it => it.charge.switch == switch and it.is_pattern())?.charge.symptom
}

// A silent switch leaves no time in the log, so a miss goes by the hit before it.
pub fn Findings.time_of(self, miss: Miss) -> Int { @journal.entries[miss.hop.from].at }
