import ../machine/session { run_session }
import ./sifting { Windows, sift }

test "the patterns are just the faults that were planted" {
  session = run_session(each(1..=20), [])
  patterns = investigate(sift(session.recording, Windows {})).suspects.filter(it => it.is_pattern())
  expect Set.of(patterns.map(it => it.charge))
    == Set.of(session.faults.map(fault => fault.charge()))
}

test "a machine with one fault left isn't given the all-clear, whatever the windows" {
  set_time_limit(120s)
  machine = each(1..=3)
  faults = run_session(machine, []).faults
  left = each(faults)
  session = run_session(machine, faults.filter(it => it != left).map(it => it.switch))
  for bounce in [0, 4, 40, 80] {
    for phantom in [0, 1, 8, 20] {
      expect not investigate(sift(session.recording, Windows { bounce, phantom })).is_all_clear()
    }
  }
}

test "a machine with none left is, at the usual windows or wider" {
  machine = each(1..=3)
  session = run_session(machine, run_session(machine, []).faults.map(it => it.switch))
  for windows in [Windows {}, Windows { bounce: 80, phantom: 20 }] {
    expect investigate(sift(session.recording, windows)).is_all_clear()
  }
}
