import ../machine/session { run_session }
import ./sifting { Windows, sift }
import ./suspects { investigate }

test "each planted fault gets the cause that fits it" {
  session = run_session(each(1..=20), [])
  findings = investigate(sift(session.recording, Windows {}))
  for fault in session.faults {
    suspect = findings.suspects.first_where(it => it.charge.switch == fault.switch)
      else panic("a fault was overlooked")
    cause = likely_cause(findings.journal, suspect)
    match fault.trouble {
      :misses => expect cause == :adjustment
      :misses_when_warm(from_minute) => expect cause is :heat(onset) and onset >= from_minute - 1
      :chatters => expect cause == :worn_contacts
      :fires_with(:popper | :right_inlane) => expect cause == :shared_row
      :fires_with(_) => expect cause == :vibration
    }
  }
}
