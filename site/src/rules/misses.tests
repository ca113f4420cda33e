import ./paths { unavoidable_between }
import ./samples { journal_of, log_of, one_ball, read_journal }
import ./sifting { Entry }

const skipped_top = [(1000, Switch.left_ramp_entry), (2000, :left_ramp_exit)]

test "a ball that leaves a ramp has crossed its top" {
  expect find_misses(journal_of(skipped_top, one_ball))
    == [Miss { switch: :left_ramp_top, hop: Hop { from: 0, to: 1 } }]
}

test "the same hits prove nothing if a second ball came and went between them" {
  expect find_misses(journal_of(skipped_top, [(0, 9000), (1400, 1500)])) == []
}

test "nor if they were made by one ball after another" {
  expect find_misses(journal_of(skipped_top, [(0, 1400), (1500, 9000)])) == []
}

test "closures that are set aside are no part of the path" {
  closures = [(0, Switch.left_sling), (2, :orbit_top), (500, :scoop), (510, :scoop), (900, :popper)]
  journal = journal_of(closures, one_ball)
  expect find_hops(journal) == [Hop { from: 0, to: 2 }, Hop { from: 2, to: 4 }]
  expect find_misses(journal) == []
}

test "a switch that closed as the ball went by didn't miss it, though the closure is unclear" {
  // The entry's gate is still chattering when the ball comes to the top of the ramp.
  chatter = List.filled_by(20, i => (Int(i) * 20, Switch.left_ramp_entry))
  journal = journal_of(chatter + [(385, :left_ramp_top), (900, :left_ramp_exit)], one_ball)
  expect journal.played[20].verdict == :unclear
  expect find_misses(journal) == []
}

test "but another on the same trip that stayed silent did" {
  closures = [
    (0, Switch.left_sling),
    (30, :left_sling),
    (35, :left_ramp_top),
    (900, :left_ramp_exit),
  ]
  expect find_misses(journal_of(closures, one_ball))
    == [Miss { switch: :left_ramp_entry, hop: Hop { from: 0, to: 3 } }]
}

fn missed(lines: Str) -> List<Int> {
  find_misses(read_journal(log_of("0,serve {lines}"))).map(miss => miss.switch.number)
}

test "two hits in a row on one switch show no miss, but the hits on either side still can" {
  expect missed("1000,42 {each(1041, 1081, 600_000)},42") == []
  expect missed("1000,42 1002,23 2000,42") == []
  expect missed("1000,23 2000,42 2045,42 3000,14") == [41, 43]
}

test "no miss is counted across a pause, whether or not the switch closed in it" {
  pressed = each("", "1500,42 ", "1500,23 ")
  expect missed("1000,41 1200,pause {pressed}1800,resume 2000,43") == []
}

test "the order of the lines decides whether a pause is between two hits" {
  expect missed("0,pause 1000,resume 1000,41 2000,43 2000,pause 2000,42") == [42]
  expect missed("1000,41 1000,pause 1000,resume 2000,43") == []
  expect missed("1000,41 2000,pause 2000,resume 2000,43") == []
}

expect find_misses(journal_of([], [])) == []

test "every miss that a plain model finds is found" (
  steps: List<(u8, Switch)>,
  extra: List<(u8, u8)>,
) {
  balls = [(0, 255)] + extra
    .map(((served, drained)) => (Int(served), Int(drained)))
    .filter(((served, drained)) => served <= drained)
  journal = journal_of(steps.map(((at, switch)) => (Int(at), switch)), balls)

  var expected = List<Switch>(), last_hit: Entry? = none, closed_since = List<Switch>()
  for entry in journal.played {
    if entry.verdict != :accepted {
      closed_since.push(entry.switch)
      continue
    }

    if last_hit is some(hit) and hit.switch != entry.switch {
      var is_alone = true
      for at in hit.at..=entry.at {
        if balls.count(((served, drained)) => served <= at <= drained) > 1 { is_alone = false }
      }

      for switch in unavoidable_between(hit.switch, entry.switch) {
        if is_alone and not closed_since.has(switch) { expected.push(switch) }
      }
    }

    last_hit = entry
    closed_since.clear()
  }

  expect find_misses(journal).map(miss => miss.switch) == expected
}
