// Guesses what's behind a suspect, from the log alone.
import ./lone_hits { lone_ball_hits }
import ./recording { minute }
import ./sifting { Journal }
import ./suspects { Suspect }

// Heat is only blamed after the machine has had time to warm up, and if so clean a start would be
// this unlikely by luck.
const warm_up_minutes = 20
const fluke_chance = 0.002

pub type Cause =
  | chance
  | heat(from_minute: Int)
  | maybe_heat(from_minute: Int)
  | adjustment
  | worn_contacts
  | vibration
  | shared_row
  | stray_wire

// The minute from which the switch seems to fail, where heat is blamed or may be the cause.
pub fn Cause.warm_from(self) -> Int? {
  if self is :heat(from_minute) | :maybe_heat(from_minute) { from_minute } else { none }
}

// The minute from which the misses look like heat, if they do. The first `ignored` of them count as
// neither misses nor chances.
fn heat_onset(journal: Journal, suspect: Suspect, ignored: Int) -> Int? {
  onset = journal.played[suspect.sightings[ignored].first].at
  clean_hits = lone_ball_hits(journal, suspect.charge.switch).count(hit => hit.at < onset)
  later_rate = F64(suspect.sightings.size - ignored) / F64(suspect.chances - ignored - clean_hits)
  if onset >= warm_up_minutes * minute and (1.0 - later_rate).pow(F64(clean_hits)) < fluke_chance {
    onset / minute
  } else {
    none
  }
}

// A sound switch can slip once, and that mustn't rule out heat.
fn cause_of_misses(journal: Journal, suspect: Suspect) -> Cause {
  if heat_onset(journal, suspect, 0) is some(from_minute) { return :heat(from_minute) }
  if heat_onset(journal, suspect, 1) is some(from_minute) { return :maybe_heat(from_minute) }
  :adjustment
}

fn cause_of_phantoms(suspect: Suspect) -> Cause {
  partner = suspect.charge.partner else panic("a phantom fires with another switch")
  if partner.kind.has_coil { return :vibration }
  if partner.row() == suspect.charge.switch.row() { :shared_row } else { :stray_wire }
}

pub fn likely_cause(journal: Journal, suspect: Suspect) -> Cause {
  if not suspect.is_pattern() { return :chance }
  match suspect.charge.symptom {
    :miss => cause_of_misses(journal, suspect)
    :bounce => :worn_contacts
    :phantom => cause_of_phantoms(suspect)
  }
}
