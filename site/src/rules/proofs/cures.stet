// Shows that the clean chances come after everything in the retest that shows the fault.
part of cures

pub proof fn clean_chances_come_later(retest: Findings, charge: Charge, seen: Sighting, warm: Int) {
  require shows(retest.journal, charge, seen)

  spec (journal, entries) = (retest.journal, retest.journal.played)
  claim clean_chances(retest, charge, warm)
    <= entries[seen.last + 1..].count(it => is_chance(journal, charge, it))

  what_shows_is_covered(retest, charge, seen)
  suspect = retest.suspects.first_where(it => it.charge == charge) else return
  latest = suspect.sightings[suspect.sightings.size - 1]
  prove seen.last <= latest.last < entries.size
  prove clean_chances(retest, charge, warm)
    <= entries[latest.last + 1..].count(it => is_chance(journal, charge, it))
}
