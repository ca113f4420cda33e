import ../rules/misses { find_misses }
import ../rules/sifting { Windows, sift }

test "a machine's number decides its whole session" {
  expect run_session(7, []) == run_session(7, [])
  expect run_session(7, []).recording != run_session(8, []).recording
}

test "every miss and phantom that's reported really happened" {
  session = run_session(each(1..=12), [])
  journal = sift(session.recording, Windows {})
  misses = find_misses(journal)
  expect misses.size >= 10
  for miss in misses {
    (from, to) = (journal.entries[miss.hop.from].at, journal.entries[miss.hop.to].at)
    expect session.incidents.any(it => it.switch == miss.switch and from < it.at < to)
  }

  for entry in journal.entries.filter(it => it.verdict == :phantom) {
    expect session.incidents.any(it => it.switch == entry.switch and 0 < entry.at - it.at <= 4)
  }
}

test "servicing a switch cures its fault, and leaves the other incidents as they were" {
  before = run_session(3, [])
  mended = before.faults[each(0..5)].switch
  after = run_session(3, [mended])
  expect before.incidents.any(it => it.switch == mended)
  expect after.incidents == before.incidents.filter(it => it.switch != mended)
  expect after.recording.balls == before.recording.balls
}
