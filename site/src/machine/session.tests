import ../rules/figures { by_minute }
import ../rules/findings { investigate }
import ../rules/misses { find_misses }
import ../rules/samples { recorded }
import ../rules/sifting { Windows, sift }

test "a machine's number decides its whole session" {
  expect run_session(7, []) == run_session(7, [])
  expect run_session(7, []).recording != run_session(8, []).recording
}

test "every miss and phantom that's reported really happened" {
  session = run_session(each(1..=12), [])
  journal = sift(session.recording, Windows {})
  misses = find_misses(journal)
  expect misses.size >= 10
  for miss in misses {
    (from, to) = (journal.played[miss.hop.from].at, journal.played[miss.hop.to].at)
    expect session.incidents.any(it => it.switch == miss.switch and from < it.at < to)
  }

  for entry in journal.played.filter(it => it.verdict == :phantom) {
    expect session.incidents.any(it => it.switch == entry.switch and 0 < entry.at - it.at <= 4)
  }
}

test "servicing a switch cures its fault, and leaves the other incidents as they were" {
  before = run_session(3, [])
  mended = before.faults[each(0..5)].switch
  after = run_session(3, [mended])
  expect before.incidents.any(it => it.switch == mended)
  expect after.incidents == before.incidents.filter(it => it.switch != mended)
  expect after.recording.balls == before.recording.balls
}

test "a ball that drains at the session's last moment is charted, though the outhole bounces" {
  var rng = random.new(1)
  games = Games { count: 1, recording: recorded([(5_399_999, :outhole)], [(0, 5_399_999)]) }
  fault = Fault { switch: :outhole, trouble: :chatters, percent: 100 }
  session = log_games(edit rng, 1, games, [fault], [])
  bars = by_minute(investigate(sift(session.recording, Windows {})), :outhole)
  expect bars[17].marks == [:accepted] and session.recording.closures.size == 1
}
