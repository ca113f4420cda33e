import ../machine/session { run_session }
import ./samples { Play, journal_of, one_ball }
import ./sifting { Windows, sift }
import ./suspects { investigate }
import ./switches { Switch }

test "each planted fault gets the cause that fits it" {
  session = run_session(each(1..=20), [])
  findings = investigate(sift(session.recording, Windows {}))
  for fault in session.faults {
    suspect = findings.suspects.first_where(it => it.charge.switch == fault.switch)
      else panic("a fault was overlooked")
    cause = likely_cause(findings.journal, suspect)
    match fault.trouble {
      :misses => expect cause == :adjustment
      :misses_when_warm(from_minute) => expect cause is :heat(onset) and onset >= from_minute - 1
      :chatters => expect cause == :worn_contacts
      :fires_with(:popper | :right_inlane) => expect cause == :shared_row
      :fires_with(_) => expect cause == :vibration
    }
  }
}

test "any suspect gets a cause, and only a stray is put down to chance" (play: Play) {
  findings = investigate(play.journal())
  for suspect in findings.suspects {
    expect (likely_cause(findings.journal, suspect) == :chance) == not suspect.is_pattern()
  }
}

test "a phantom's cause goes by its partner's coil, and then by the wiring" {
  (partner, expected) =
    each((Switch.left_sling, Cause.vibration), (:shooter, :shared_row), (:scoop, :stray_wire))
  closures = [0, 1000, 2000].flat_map(at => [(at, partner), (at + 2, Switch.lane_a)])
  findings = investigate(journal_of(closures, one_ball))
  suspect = findings.suspects.first_where(it => it.charge.symptom == :phantom)
    else panic("there's a phantom")
  expect likely_cause(findings.journal, suspect) == expected
}
