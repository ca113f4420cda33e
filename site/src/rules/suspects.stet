// Gathers the misses, bounces and phantoms into a list of suspects.
import ./clues { Charge, Sighting, Symptom, find_clues }
import ./misses { Hop, Miss, are_the_hops, are_the_misses, find_hops, find_misses }
import ./recording { balls_in_play }
import ./sifting { Entry, Journal }
import ./switches { Switch }

// A pattern has to reach both of these. Anything less may be chance, as when two balls hit a busy
// bumper together.
const sightings_for_a_pattern = 3
const percent_for_a_pattern = 3

// `chances` is how many times the symptom could have been seen.
pub data Suspect { charge: Charge, sightings: List<Sighting>, chances: Int }

pub fn Suspect.is_pattern(self) -> Bool {
  @sightings.size >= sightings_for_a_pattern
    and 100 * @sightings.size >= percent_for_a_pattern * @chances
}

// Only `investigate` makes these, and whatever the page shows is read from them.
pub type Findings {
  pub readonly journal: Journal,
  pub readonly hops: List<Hop>,
  pub readonly misses: List<Miss>,
  pub readonly suspects: List<Suspect>,
}
  claim are_the_hops(@journal, @hops)
  claim are_the_misses(@journal, @misses)

pub fn lone_ball_hits(journal: Journal, switch: Switch?) -> List<Entry> {
  journal.entries.filter(
    entry => entry.switch == switch
      and entry.verdict == :accepted
      and balls_in_play(journal.balls, entry.at) == 1
  )
}

fn count_chances(journal: Journal, charge: Charge, sightings: Int) -> Int {
  match charge.symptom {
    :miss => lone_ball_hits(journal, charge.switch).size + sightings
    :bounce =>
      journal.entries.count(entry => entry.switch == charge.switch and entry.verdict != :bounce)
    :phantom => lone_ball_hits(journal, charge.partner).size
  }
}

// Patterns come before stray sightings. Misses lead, since those are what cost the player points.
pub fn investigate(take journal: Journal) -> Findings {
  claim identical(result.journal, old journal)

  misses = find_misses(journal)
  suspects = find_clues(journal, misses)
    .group_by(clue => clue.charge)
    .map((charge, clues) => Suspect {
      charge,
      sightings: clues.map(clue => clue.sighting),
      chances: count_chances(journal, charge, clues.size),
    })
    .sorted_by(it => (not it.is_pattern(), Int(it.charge.symptom), -it.sightings.size))
  Findings { hops: find_hops(journal), journal, misses, suspects }
}

// Take any moment at which two balls are in play. No miss rests on a stretch that includes it.
pub proof fn multiball_blames_nobody(findings: Findings, at: Int, first: Size, second: Size) {
  spec journal = findings.journal

  require first < second < journal.balls.size
  require journal.balls[first].served <= at <= journal.balls[first].drained
  require journal.balls[second].served <= at <= journal.balls[second].drained

  claim every miss in findings.misses {
    at < journal.entries[miss.hop.from].at or journal.entries[miss.hop.to].at < at
  }
}

// The first symptom that the switch shows as a pattern.
pub fn Findings.symptom_of(self, switch: Switch) -> Symptom? {
  @suspects.first_where(it => it.charge.switch == switch and it.is_pattern())?.charge.symptom
}

// A silent switch leaves no time in the log, so a miss goes by the hit before it.
pub fn Findings.time_of(self, miss: Miss) -> Int { @journal.entries[miss.hop.from].at }
