// Compares a log with a retest, to tell whether a repair worked.
import ./causes { likely_cause }
import ./chances { is_chance }
import ./clues { Charge, Sighting, shows }
import ./cures {
  Lack, Share, clean_chances, clean_chances_come_later, find_lacks, is_cure, is_share, share_of,
}
import ./findings { Findings }

pub type Outcome = still_there | new | cured | unproved(List<Lack>)

pub data Comparison { charge: Charge, first: Share, retest: Share, outcome: Outcome }

// Whether the charge, which has that share in this log, is a pattern there.
spec fn makes_a_pattern(findings: Findings, charge: Charge, share: Share) -> Bool {
  (share.sightings >= 3 and 100 * share.sightings >= 3 * share.chances)
    or any it in findings.suspects { it.charge == charge and it.longest_burst >= 10 }
}

pub spec fn is_fair(first: Findings, retest: Findings, row: Comparison) -> Bool {
  was_pattern = makes_a_pattern(first, row.charge, row.first)
  is_pattern = makes_a_pattern(retest, row.charge, row.retest)
  is_share(first, row.charge, row.first)
    and is_share(retest, row.charge, row.retest)
    and match row.outcome {
      :still_there => was_pattern and is_pattern
      :new => not was_pattern and is_pattern
      :cured | :unproved(_) => was_pattern and not is_pattern and any suspect in first.suspects {
        suspect.charge == row.charge
          and likely_cause(first.journal, suspect) returns _
          and if likely_cause(first.journal, suspect) returns cause {
            (row.outcome == :cured) == is_cure(suspect, cause, retest, row.retest)
          }
      }
    }
}

fn compare_one(first: Findings, retest: Findings, charge: Charge) -> Comparison {
  proved require is_pattern_in(first, charge) or is_pattern_in(retest, charge)
  claim result.charge == charge and is_fair(first, retest, result)

  share = share_of(retest, charge)
  outcome = if first.suspect_for(charge) is some(suspect) and suspect.is_pattern() {
    if is_pattern_in(retest, charge) {
      Outcome.still_there
    } else {
      lacks = find_lacks(suspect, likely_cause(first.journal, suspect), retest, share)
      if lacks.is_empty() { Outcome.cured } else { :unproved(lacks) }
    }
  } else {
    :new
  }

  Comparison { charge, first: share_of(first, charge), retest: share, outcome }
}

fn is_pattern_in(findings: Findings, charge: Charge) -> Bool {
  findings.suspects.any(suspect => suspect.charge == charge and suspect.is_pattern())
}

fn patterns(findings: Findings) -> List<Charge> {
  claim every charge: Charge { result.has(charge) == is_pattern_in(findings, charge) }
  claim result.all_distinct(it => it)

  findings.suspects.filter(suspect => suspect.is_pattern()).map(suspect => suspect.charge)
}

// The first log's patterns in their order, and then the retest's new ones.
pub fn compare(first: Findings, retest: Findings) -> List<Comparison> {
  require first.journal.windows == retest.journal.windows
  claim every row in result { is_fair(first, retest, row) }

  // Every pattern of either log is listed, and only once.
  claim every charge: Charge {
    if is_pattern_in(first, charge) or is_pattern_in(retest, charge) {
      any row in result { row.charge == charge }
    }
  }

  claim result.all_distinct(row => row.charge)

  known = patterns(first)
  charges = known + patterns(retest).filter(charge => not known.has(charge))
  rows = charges.map(charge => compare_one(first, retest, charge))
  prove every i, charge in charges { rows[i].charge == charge }
  rows
}

// Nobody is told that a fault is gone on the strength of a few balls, of a switch that's dead, or
// of a retest in which it's as bad as ever.
pub proof fn no_false_comfort(first: Findings, retest: Findings) {
  require first.journal.windows == retest.journal.windows

  claim if compare(first, retest) returns rows {
    every row in rows {
      if row.outcome == :cured {
        row.retest.chances >= 5
          and row.retest.chances * row.first.sightings >= 5 * row.first.chances
          and row.retest.sightings * row.first.chances < row.first.sightings * row.retest.chances
          and any it in retest.journal.played { it.switch == row.charge.switch }
      }
    }
  }
}

// Take anything in the retest that shows a fault. If that's called cured, the switch went on to
// have enough chances that the old rate would have shown it five more times.
pub proof fn a_cure_outlasts_every_symptom(first: Findings, retest: Findings, seen: Sighting) {
  require first.journal.windows == retest.journal.windows

  spec journal = retest.journal
  claim if compare(first, retest) returns rows {
    every row in rows {
      if row.outcome == :cured and shows(journal, row.charge, seen) {
        journal.played[seen.last + 1..].count(it => is_chance(journal, row.charge, it))
            * row.first.sightings
          >= 5 * row.first.chances
      }
    }
  }

  prove every charge: Charge {
    every warm: Int {
      if shows(journal, charge, seen) {
        clean_chances(retest, charge, warm)
          <= journal.played[seen.last + 1..].count(it => is_chance(journal, charge, it))
      }
    }
  } by {
    if shows(journal, charge, seen) { clean_chances_come_later(retest, charge, seen, warm) }
  }
}
