// Shows that a suspect has no more sightings than chances.
part of suspects

// Sightings that don't overlap begin at different entries.
proof fn starts_are_counted(
  entries: [Entry],
  sightings: [Sighting],
  end: Int,
  counts: fn(Entry) -> Bool,
) {
  require 0 <= end <= entries.size
  require every it in sightings {
    0 <= it.first < end and it.first < it.last and counts(entries[it.first])
  }

  require every j in 0..sightings.size {
    every i in 0..j { sightings[i].last <= sightings[j].first }
  }

  claim sightings.size <= entries[..end].count(counts)
  decreases end

  if sightings.last() is some(latest) {
    rest = if latest.first == end - 1 { sightings[..sightings.size - 1] } else { sightings }
    starts_are_counted(entries, rest, end - 1, counts)
  }
}

// A burst begins at a closure that's no bounce, and a phantom at its partner's hit by a lone ball.
proof fn each_sighting_was_a_chance(journal: Journal, charge: Charge, sightings: [Sighting]) {
  require is_supported(journal, charge, sightings)
  claim sightings.size <= chances_of(journal, charge, sightings.size)

  if charge.symptom == :miss { return }
  entries = journal.played
  starts_are_counted(entries, sightings, entries.size, it => is_chance(journal, charge, it))
}
