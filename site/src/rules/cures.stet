// The conditions on which a pattern that a retest no longer shows is called cured.
import ./causes { Cause }
import ./chances { chances_of, count_chances, gives_chance, is_chance }
import ./clues { Charge, Sighting, shows }
import ./findings { Findings, what_shows_is_covered }
import ./recording { minute }
import ./sifting { Journal }
import ./suspects { Suspect, percent_for_a_pattern }
import ./switches { Switch }
import ./warnings { as_repeater, repeats_slowly }

part proofs/cures

// A fault that was still there would have to have been seen this often.
const sightings_expected = 5

// "N of M", from one log.
pub data Share { sightings: Int, chances: Int }

const pattern_rate = Share { sightings: percent_for_a_pattern, chances: 100 }

// What keeps a suspect from being called cured. `more` is how many more chances it would take, if
// none of them showed the symptom. The first log's `cause` says whether those have to be warm.
pub type Lack =
  | still_seen(more: Int)
  | no_rarer(more: Int)
  | too_few_chances(more: Int, cause: Cause)
  | no_hit
  | narrow_window
  | slow_repeats

// The share is the charge's "N of M" in this log, and owes nothing to any other.
pub spec fn is_share(findings: Findings, charge: Charge, share: Share) -> Bool {
  share.chances == chances_of(findings.journal, charge, share.sightings)
    and if share.sightings == 0 {
      every it in findings.suspects { it.charge != charge }
    } else {
      any it in findings.suspects { it.charge == charge and it.sightings.size == share.sightings }
    }
}

// The chances after the retest's last sighting of the charge, from the time `warm` on.
pub spec fn clean_chances(retest: Findings, charge: Charge, warm: Int) -> Int {
  claim result <= chances_of(retest.journal, charge, 0)

  spec latest = retest.suspects.first_where(it => it.charge == charge)?.sightings.last()
  retest.journal.played[(latest?.last else -1) + 1..].count(
    it => is_chance(retest.journal, charge, it) and it.at >= warm
  )
}

// The conditions of a cure, for a suspect of the first log with that cause.
pub spec fn is_cure(suspect: Suspect, cause: Cause, retest: Findings, share: Share) -> Bool {
  warm = match cause {
    :heat(from_minute) | :maybe_heat(from_minute) => from_minute * 60_000
    else => 0
  }

  100 * share.sightings < 3 * share.chances
    and share.sightings * suspect.chances < suspect.sightings.size * share.chances
    and clean_chances(retest, suspect.charge, warm) * suspect.sightings.size >= 5 * suspect.chances
    and (any it in retest.journal.played {
      it.switch == suspect.charge.switch and it.verdict == :accepted
    })
    and retest.journal.windows.bounce >= 40
    and retest.journal.windows.phantom >= 8
    and not (suspect.charge.symptom == :bounce
      and repeats_slowly(retest.journal, suspect.charge.switch))
}

pub fn share_of(findings: Findings, charge: Charge) -> Share {
  claim is_share(findings, charge, result)

  sightings = findings.suspect_for(charge)?.sightings.size else 0
  Share { sightings, chances: count_chances(findings.journal, charge, sightings) }
}

// How many more chances with no sighting would take the share under the limit. That's 0 if it's
// under already, or has no sighting.
fn more_to_get_under(limit: Share, share: Share) -> Int {
  if share.sightings == 0 { return 0 }
  max(0, share.sightings * limit.chances / limit.sightings + 1 - share.chances)
}

// A chance before the last sighting says nothing of whether the fault has gone since.
fn count_clean_chances(retest: Findings, charge: Charge, from_minute: Int) -> Int {
  claim result == clean_chances(retest, charge, from_minute * 60_000)

  start = if retest.suspect_for(charge)?.sightings.last() is some(it) { it.last + 1 } else { 0 }
  warm = from_minute * minute
  retest.journal.played[start..].count(
    entry => gives_chance(retest.journal, charge, entry) and entry.at >= warm
  )
}

// How many more clean chances it would take for the old rate to have shown the fault often enough.
fn more_to_be_sure(first: Share, clean: Int) -> Int {
  max(0, (sightings_expected * first.chances).ceil_div(first.sightings) - clean)
}

fn has_hit(journal: Journal, switch: Switch) -> Bool {
  journal.played.any(entry => entry.switch == switch and entry.verdict == :accepted)
}

fn may_bounce_slowly(journal: Journal, charge: Charge) -> Bool {
  charge.symptom == :bounce and as_repeater(journal, charge.switch) is not none
}

// `share` is the suspect's "N of M" in the retest.
pub fn find_lacks(suspect: Suspect, cause: Cause, retest: Findings, share: Share) -> List<Lack> {
  proved require is_share(retest, suspect.charge, share)
  claim result.is_empty() == is_cure(suspect, cause, retest, share)

  first = Share { sightings: suspect.sightings.size, chances: suspect.chances }
  clean = count_clean_chances(retest, suspect.charge, cause.warm_from() else 0)
  to_end_pattern = more_to_get_under(pattern_rate, share)
  to_beat_first_log = more_to_get_under(first, share)
  to_be_sure = more_to_be_sure(first, clean)

  var lacks = List<Lack>()
  if to_end_pattern > 0 { lacks.push(:still_seen(to_end_pattern)) }

  // Getting under 3% is a drop too, unless the first log's pattern rested on a long burst.
  if to_beat_first_log > to_end_pattern { lacks.push(:no_rarer(to_beat_first_log)) }
  if to_be_sure > 0 { lacks.push(:too_few_chances(to_be_sure, cause)) }

  // A switch that's been unplugged has no phantoms either.
  if not has_hit(retest.journal, suspect.charge.switch) { lacks.push(:no_hit) }
  if retest.journal.windows.is_narrowed() { lacks.push(:narrow_window) }
  if may_bounce_slowly(retest.journal, suspect.charge) { lacks.push(:slow_repeats) }
  lacks
}
