// Compares a log with a retest, to tell whether a repair worked.
import ./causes { Cause, likely_cause }
import ./chances { chances_of, count_chances, gives_chance, is_chance }
import ./clues { Charge, Sighting, shows }
import ./findings { Findings, what_shows_is_covered }
import ./recording { minute }
import ./suspects { Suspect, percent_for_a_pattern }
import ./warnings { as_repeater, repeats_slowly }

// A fault that was still there would have to have been seen this often.
const sightings_expected = 5

// "N of M", from one log.
pub data Share { sightings: Int, chances: Int }

// What keeps a suspect from being called cured. `more` is how many more chances it would take, if
// none of them showed the symptom.
pub type Lack =
  | still_seen(more: Int)
  | no_rarer(more: Int)
  | too_few_chances(more: Int)
  | too_few_when_warm(more: Int, from_minute: Int)
  | too_few_if_heat(more: Int, from_minute: Int)
  | no_hit
  | narrow_window
  | slow_repeats

pub type Outcome = still_there | new | cured | unproved(List<Lack>)

pub data Comparison { charge: Charge, first: Share, retest: Share, outcome: Outcome }

// The share is the charge's "N of M" in this log, and owes nothing to any other.
pub spec fn is_share(findings: Findings, charge: Charge, share: Share) -> Bool {
  share.chances == chances_of(findings.journal, charge, share.sightings)
    and if share.sightings == 0 {
      every it in findings.suspects { it.charge != charge }
    } else {
      any it in findings.suspects { it.charge == charge and it.sightings.size == share.sightings }
    }
}

// Whether the charge, which has that share in this log, is a pattern there.
spec fn is_serious(findings: Findings, charge: Charge, share: Share) -> Bool {
  (share.sightings >= 3 and 100 * share.sightings >= 3 * share.chances)
    or any it in findings.suspects { it.charge == charge and it.longest_burst >= 10 }
}

// The chances after the retest's last sighting of the charge, from the time `warm` on.
pub spec fn clean_chances(retest: Findings, charge: Charge, warm: Int) -> Int {
  claim result <= chances_of(retest.journal, charge, 0)

  spec latest = retest.suspects.first_where(it => it.charge == charge)?.sightings.last()
  retest.journal.entries[(latest?.last else -1) + 1..].count(
    it => is_chance(retest.journal, charge, it) and it.at >= warm
  )
}

// The conditions of a cure, for a suspect of the first log with that cause.
spec fn is_cure(suspect: Suspect, cause: Cause, retest: Findings, share: Share) -> Bool {
  warm = match cause {
    :heat(from_minute) | :maybe_heat(from_minute) => from_minute * 60_000
    else => 0
  }

  100 * share.sightings < 3 * share.chances
    and share.sightings * suspect.chances < suspect.sightings.size * share.chances
    and clean_chances(retest, suspect.charge, warm) * suspect.sightings.size >= 5 * suspect.chances
    and (any it in retest.journal.entries {
      it.switch == suspect.charge.switch and it.verdict == :accepted
    })
    and retest.journal.windows.bounce >= 40
    and retest.journal.windows.phantom >= 8
    and not (suspect.charge.symptom == :bounce
      and repeats_slowly(retest.journal, suspect.charge.switch))
}

pub spec fn is_fair(first: Findings, retest: Findings, row: Comparison) -> Bool {
  was_pattern = is_serious(first, row.charge, row.first)
  is_pattern = is_serious(retest, row.charge, row.retest)
  is_share(first, row.charge, row.first)
    and is_share(retest, row.charge, row.retest)
    and match row.outcome {
      :still_there => was_pattern and is_pattern
      :new => not was_pattern and is_pattern
      :cured | :unproved(_) => was_pattern and not is_pattern and any suspect in first.suspects {
        suspect.charge == row.charge
          and likely_cause(first.journal, suspect) returns _
          and if likely_cause(first.journal, suspect) returns cause {
            (row.outcome == :cured) == is_cure(suspect, cause, retest, row.retest)
          }
      }
    }
}

fn suspect_for(findings: Findings, charge: Charge) -> read Suspect? {
  findings.suspects.first_where(suspect => suspect.charge == charge)
}

fn share_of(findings: Findings, charge: Charge) -> Share {
  claim is_share(findings, charge, result)

  sightings = suspect_for(findings, charge)?.sightings.size else 0
  Share { sightings, chances: count_chances(findings.journal, charge, sightings) }
}

// A chance before the last sighting says nothing of whether the fault has gone since.
fn count_clean_chances(retest: Findings, charge: Charge, from_minute: Int) -> Int {
  claim result == clean_chances(retest, charge, from_minute * 60_000)

  start = if suspect_for(retest, charge)?.sightings.last() is some(it) { it.last + 1 } else { 0 }
  warm = from_minute * minute
  retest.journal.entries[start..].count(
    entry => gives_chance(retest.journal, charge, entry) and entry.at >= warm
  )
}

fn find_lacks(suspect: Suspect, cause: Cause, retest: Findings, share: Share) -> List<Lack> {
  proved require is_share(retest, suspect.charge, share)
  claim result.is_empty() == is_cure(suspect, cause, retest, share)

  var lacks = List<Lack>()
  to_be_rare = 100 * share.sightings / percent_for_a_pattern + 1
  if share.sightings > 0 and share.chances < to_be_rare {
    lacks.push(:still_seen(to_be_rare - share.chances))
  }

  // Getting under 3% is a drop too, unless the first log's pattern rested on a long burst.
  to_be_rarer = share.sightings * suspect.chances / suspect.sightings.size + 1
  if to_be_rarer > max(to_be_rare, share.chances) {
    lacks.push(:no_rarer(to_be_rarer - share.chances))
  }

  needed = (sightings_expected * suspect.chances).ceil_div(suspect.sightings.size)
  from_minute = if cause is :heat(onset) | :maybe_heat(onset) { onset } else { 0 }
  more = needed - count_clean_chances(retest, suspect.charge, from_minute)
  if more > 0 {
    lacks.push(match cause {
      :heat(_) => :too_few_when_warm(more, from_minute)
      :maybe_heat(_) => :too_few_if_heat(more, from_minute)
      else => :too_few_chances(more)
    })
  }

  // A switch that's been unplugged has no phantoms either.
  has_hit =
    retest.journal.entries.any(it => it.switch == suspect.charge.switch and it.verdict == :accepted)
  if not has_hit { lacks.push(:no_hit) }
  if retest.journal.windows.is_narrowed() { lacks.push(:narrow_window) }
  if suspect.charge.symptom == :bounce
      and as_repeater(retest.journal, suspect.charge.switch) is not none {
    lacks.push(:slow_repeats)
  }

  lacks
}

fn compare_one(first: Findings, retest: Findings, charge: Charge) -> Comparison {
  proved require is_pattern_in(first, charge) or is_pattern_in(retest, charge)
  claim result.charge == charge and is_fair(first, retest, result)

  share = share_of(retest, charge)
  outcome = if suspect_for(first, charge) is some(suspect) and suspect.is_pattern() {
    if is_pattern_in(retest, charge) {
      Outcome.still_there
    } else {
      lacks = find_lacks(suspect, likely_cause(first.journal, suspect), retest, share)
      if lacks.is_empty() { Outcome.cured } else { :unproved(lacks) }
    }
  } else {
    :new
  }

  Comparison { charge, first: share_of(first, charge), retest: share, outcome }
}

fn is_pattern_in(findings: Findings, charge: Charge) -> Bool {
  findings.suspects.any(suspect => suspect.charge == charge and suspect.is_pattern())
}

fn patterns(findings: Findings) -> List<Charge> {
  claim every charge: Charge { result.has(charge) == is_pattern_in(findings, charge) }
  claim result.all_distinct(it => it)

  findings.suspects.filter(suspect => suspect.is_pattern()).map(suspect => suspect.charge)
}

// The first log's patterns in their order, and then the retest's new ones.
pub fn compare(first: Findings, retest: Findings) -> List<Comparison> {
  require first.journal.windows == retest.journal.windows
  claim every row in result { is_fair(first, retest, row) }

  // Every pattern of either log is listed, and only once.
  claim every charge: Charge {
    if is_pattern_in(first, charge) or is_pattern_in(retest, charge) {
      any row in result { row.charge == charge }
    }
  }

  claim result.all_distinct(row => row.charge)

  known = patterns(first)
  charges = known + patterns(retest).filter(charge => not known.has(charge))
  rows = charges.map(charge => compare_one(first, retest, charge))
  prove every i, charge in charges { rows[i].charge == charge }
  rows
}

// Nobody is told that a fault is gone on the strength of a few balls, of a switch that's dead, or
// of a retest in which it's as bad as ever.
pub proof fn no_false_comfort(first: Findings, retest: Findings) {
  require first.journal.windows == retest.journal.windows

  claim if compare(first, retest) returns rows {
    every row in rows {
      if row.outcome == :cured {
        row.retest.chances >= 5
          and row.retest.chances * row.first.sightings >= 5 * row.first.chances
          and row.retest.sightings * row.first.chances < row.first.sightings * row.retest.chances
          and any it in retest.journal.entries { it.switch == row.charge.switch }
      }
    }
  }
}

// Take anything in the retest that shows a fault. If that's called cured, the switch went on to
// have enough chances that the old rate would have shown it five more times.
pub proof fn a_cure_outlasts_every_symptom(first: Findings, retest: Findings, seen: Sighting) {
  require first.journal.windows == retest.journal.windows

  spec journal = retest.journal
  claim if compare(first, retest) returns rows {
    every row in rows {
      if row.outcome == :cured and shows(journal, row.charge, seen) {
        journal.entries[seen.last + 1..].count(it => is_chance(journal, row.charge, it))
            * row.first.sightings
          >= 5 * row.first.chances
      }
    }
  }

  prove every charge: Charge {
    every warm: Int {
      if shows(journal, charge, seen) {
        clean_chances(retest, charge, warm)
          <= journal.entries[seen.last + 1..].count(it => is_chance(journal, charge, it))
      }
    }
  } by {
    if shows(journal, charge, seen) { clean_chances_come_later(retest, charge, seen, warm) }
  }
}

proof fn clean_chances_come_later(retest: Findings, charge: Charge, seen: Sighting, warm: Int) {
  require shows(retest.journal, charge, seen)

  spec (journal, entries) = (retest.journal, retest.journal.entries)
  claim clean_chances(retest, charge, warm)
    <= entries[seen.last + 1..].count(it => is_chance(journal, charge, it))

  what_shows_is_covered(retest, charge, seen)
  suspect = retest.suspects.first_where(it => it.charge == charge) else return
  latest = suspect.sightings[suspect.sightings.size - 1]
  prove seen.last <= latest.last < entries.size
  prove clean_chances(retest, charge, warm)
    <= entries[latest.last + 1..].count(it => is_chance(journal, charge, it))
}
