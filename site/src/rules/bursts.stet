// Measures a switch's bursts of bounces, since a long one is a fault however seldom it comes.
import ./clues { Charge, Sighting, is_burst, is_supported }
import ./sifting { Entry, Journal }
import ./switches { Switch }

// How many times the switch bounced in that run, after its first entry.
pub spec fn bounces_in(entries: [Entry], switch: Switch, run: Sighting) -> Int {
  if not (0 <= run.first <= run.last < entries.size) { return 0 }
  entries[run.first + 1..=run.last].count(it => it.switch == switch and it.verdict == :bounce)
}

fn count_bounces(entries: [Entry], switch: Switch, burst: Sighting) -> Int {
  proved require is_burst(entries, switch, burst.first, burst.last)
  claim result == bounces_in(entries, switch, burst)

  entries[burst.first + 1..=burst.last].count(entry => entry.switch == switch)
}

pub spec fn is_longest_burst(
  journal: Journal,
  charge: Charge,
  sightings: [Sighting],
  most: Int,
) -> Bool {
  if charge.symptom != :bounce { return most == 0 }
  (any it in sightings { bounces_in(journal.played, charge.switch, it) == most })
    and every it in sightings { bounces_in(journal.played, charge.switch, it) <= most }
}

pub fn find_longest_burst(journal: Journal, charge: Charge, sightings: [Sighting]) -> Int {
  proved require is_supported(journal, charge, sightings)
  claim is_longest_burst(journal, charge, sightings, result)

  if charge.symptom != :bounce { return 0 }
  lengths = sightings.map(burst => count_bounces(journal.played, charge.switch, burst))
  lengths.max() else panic("a suspect has a sighting")
}
