// Compares a log with a retest, to tell whether a repair worked.
import ./causes { Cause, likely_cause }
import ./clues { Charge, Sighting }
import ./recording { minute }
import ./suspects {
  Findings, Suspect, chances_of, count_chances, is_lone_ball_hit, lone_ball_hits,
  percent_for_a_pattern,
}

// A fault that was still there would have to have been seen this often.
const sightings_expected = 5

// "N of M", from one log.
pub data Share { sightings: Int, chances: Int }

// What keeps a suspect from being called cured. `more` is how many more chances it would take, if
// none of them showed the symptom.
pub type Lack =
  | still_seen(more: Int)
  | too_few_chances(more: Int)
  | too_few_when_warm(more: Int, from_minute: Int)
  | no_hit
  | narrow_window

pub type Outcome = still_there | new | cured | unproved(List<Lack>)

pub data Comparison { charge: Charge, first: Share, retest: Share, outcome: Outcome }

fn suspect_for(findings: Findings, charge: Charge) -> read Suspect? {
  findings.suspects.first_where(suspect => suspect.charge == charge)
}

fn share_of(findings: Findings, charge: Charge) -> Share {
  sightings = suspect_for(findings, charge)?.sightings.size else 0
  Share { sightings, chances: count_chances(findings.journal, charge, sightings) }
}

// Heat is only ever blamed for misses, so these are the chances to see one.
fn warm_chances(retest: Findings, charge: Charge, from_minute: Int) -> Int {
  from = from_minute * minute
  lone_ball_hits(retest.journal, charge.switch).count(hit => hit.at >= from)
    + retest.misses.count(miss => miss.switch == charge.switch and retest.time_of(miss) >= from)
}

fn find_lacks(suspect: Suspect, cause: Cause, retest: Findings) -> List<Lack> {
  var lacks = List<Lack>()
  share = share_of(retest, suspect.charge)
  to_be_rare = 100 * share.sightings / percent_for_a_pattern + 1
  if share.sightings > 0 and share.chances < to_be_rare {
    lacks.push(:still_seen(to_be_rare - share.chances))
  }

  needed = (sightings_expected * suspect.chances).ceil_div(suspect.sightings.size)
  if cause is :heat(from_minute) {
    warm = warm_chances(retest, suspect.charge, from_minute)
    if warm < needed { lacks.push(:too_few_when_warm(needed - warm, from_minute)) }
  } else if share.chances < needed {
    lacks.push(:too_few_chances(needed - share.chances))
  }

  // A switch that's been unplugged has no phantoms either.
  has_hit =
    retest.journal.entries.any(it => it.switch == suspect.charge.switch and it.verdict == :accepted)
  if not has_hit { lacks.push(:no_hit) }
  if retest.journal.windows.is_narrowed() { lacks.push(:narrow_window) }
  lacks
}

fn outcome_of(first: Findings, retest: Findings, charge: Charge) -> Outcome {
  if suspect_for(first, charge) is some(suspect) and suspect.is_pattern() {
    if suspect_for(retest, charge) is some(again) and again.is_pattern() { return :still_there }
    lacks = find_lacks(suspect, likely_cause(first.journal, suspect), retest)
    return if lacks.is_empty() { :cured } else { :unproved(lacks) }
  }

  :new
}

fn patterns(findings: Findings) -> List<Charge> {
  findings.suspects.filter(suspect => suspect.is_pattern()).map(suspect => suspect.charge)
}

// The first log's patterns in their order, and then the retest's new ones.
pub fn compare(first: Findings, retest: Findings) -> List<Comparison> {
  require first.journal.windows == retest.journal.windows

  known = patterns(first)
  charges = known + patterns(retest).filter(charge => not known.has(charge))
  charges.map(charge => Comparison {
    charge,
    first: share_of(first, charge),
    retest: share_of(retest, charge),
    outcome: outcome_of(first, retest, charge),
  })
}
