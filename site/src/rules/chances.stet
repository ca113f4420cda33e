// Counts the times that a symptom could have been seen, which is the M of a suspect's "N of M".
import ./clues { Charge }
import ./lone_hits { is_lone_ball_hit, was_hit_by_lone_ball }
import ./sifting { Entry, Journal }

// Whether the closure is among the charge's chances. A miss is one too, but has no closure.
pub spec fn is_chance(journal: Journal, charge: Charge, entry: Entry) -> Bool {
  match charge.symptom {
    :miss => is_lone_ball_hit(journal, entry, charge.switch)
    :bounce => entry.switch == charge.switch and entry.verdict != :bounce
    :phantom => is_lone_ball_hit(journal, entry, charge.partner)
  }
}

pub spec fn chances_of(journal: Journal, charge: Charge, sightings: Int) -> Int {
  journal.played.count(it => is_chance(journal, charge, it))
    + if charge.symptom == :miss { sightings } else { 0 }
}

pub fn gives_chance(journal: Journal, charge: Charge, entry: Entry) -> Bool {
  claim result == is_chance(journal, charge, entry)

  match charge.symptom {
    :miss => entry.switch == charge.switch and was_hit_by_lone_ball(journal, entry)
    :bounce => entry.switch == charge.switch and entry.verdict != :bounce
    :phantom => entry.switch == charge.partner and was_hit_by_lone_ball(journal, entry)
  }
}

pub fn count_chances(journal: Journal, charge: Charge, sightings: Int) -> Int {
  claim result == chances_of(journal, charge, sightings)

  closures = journal.played.count(entry => gives_chance(journal, charge, entry))
  if charge.symptom == :miss { closures + sightings } else { closures }
}
