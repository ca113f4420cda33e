import ../machine/session { run_session }
import ./findings { investigate }
import ./samples { Play, journal_of, one_ball, read_findings, trips }
import ./sifting { Windows, sift }
import ./switches { Switch }

test "each planted fault gets the cause that fits it" {
  session = run_session(each(1..=20), [])
  findings = investigate(sift(session.recording, Windows {}))
  for fault in session.faults {
    suspect = findings.suspects.first_where(it => it.charge.switch == fault.switch)
      else panic("a fault was overlooked")
    cause = likely_cause(findings.journal, suspect)
    match fault.trouble {
      :misses => expect cause == :adjustment
      :misses_when_warm(from_minute) => expect cause is :heat(onset) and onset >= from_minute - 1
      :chatters => expect cause == :worn_contacts
      :fires_with(:popper | :right_inlane) => expect cause == :shared_row
      :fires_with(_) => expect cause == :vibration
    }
  }
}

test "any suspect gets a cause, and only a stray is put down to chance" (play: Play) {
  findings = investigate(play.journal())
  for suspect in findings.suspects {
    expect (likely_cause(findings.journal, suspect) == :chance) == not suspect.is_pattern()
  }
}

test "a phantom's cause goes by its partner's coil, and then by the wiring" {
  (partner, expected) =
    each((Switch.left_sling, Cause.vibration), (:shooter, :shared_row), (:scoop, :stray_wire))
  closures = [0, 1000, 2000].flat_map(at => [(at, partner), (at + 2, Switch.lane_a)])
  findings = investigate(journal_of(closures, one_ball))
  suspect = findings.suspects.first_where(it => it.charge.symptom == :phantom)
    else panic("there's a phantom")
  expect likely_cause(findings.journal, suspect) == expected
}

fn cause_in(count: Int, bad: [Int]) -> Cause {
  findings = read_findings(trips(count, trip => bad.has(trip)))
  likely_cause(findings.journal, findings.suspects[0])
}

test "heat may be the cause after one early miss, but not after two" {
  expect cause_in(44, [41, 42, 43]) == :heat(41)
  expect cause_in(44, [2, 41, 42, 43]) == :maybe_heat(41)
  expect cause_in(44, [2, 42, 43]) == :maybe_heat(42)
  expect cause_in(44, [2, 3, 41, 42, 43]) == :adjustment
  expect cause_in(44, [2, 43]) == :chance
}

test "where heat is blamed from the first miss, that minute stands" {
  expect cause_in(44, [30, 41, 42, 43]) == :heat(30)
}

test "the second miss has to come once the machine is warm" {
  expect cause_in(23, [2, 20, 21, 22]) == :maybe_heat(20)
  expect cause_in(23, [2, 19, 21, 22]) == :adjustment
}

// After 20 clean hits, a rate of 3 in 11 is too high for luck, and 3 in 12 isn't.
test "the early miss is neither a miss nor a chance" {
  expect cause_in(32, [2, 21, 22, 23]) == :maybe_heat(21)
  expect cause_in(33, [2, 21, 22, 23]) == :adjustment
}
