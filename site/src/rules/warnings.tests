import ./samples { journal_of, log_of, one_ball, read_journal }

// The left target is hit once a second, and again after `gap` on the first few.
fn repeating(balls: Int, repeats: Int, gap: Int) -> List<(Int, Switch)> {
  List.filled_by(balls, i => (i * 1000, Switch.left_target))
    + List.filled_by(repeats, i => (i * 1000 + gap, Switch.left_target))
}

fn named(journal: Journal) -> List<(Int, Int, Int)> {
  find_repeaters(journal).map(it => (it.switch.number, it.repeats, it.hits))
}

test "three slow repeats name a switch in 100 hits, but not in more" {
  expect named(journal_of(repeating(97, 3, 80), one_ball)) == [(34, 3, 100)]
  expect named(journal_of(repeating(98, 3, 80), one_ball)) == []
  expect named(journal_of(repeating(3, 2, 80), one_ball)) == []
}

test "a repeat in multiball may be another ball, though it's still among the switch's hits" {
  expect named(journal_of(repeating(4, 4, 50), [(0, 9000), (3050, 9000)])) == [(34, 3, 8)]
  expect named(journal_of(repeating(4, 4, 50), [(0, 9000), (2050, 9000)])) == []
  expect named(journal_of(repeating(4, 4, 50), [])) == []
}

test "a repeat is timed from the switch's last hit, whatever came between" {
  (between, gap, expected) = each(
    ("20,23", 80, [(34, 3, 4)][..]),
    ("20,pause 30,34 40,resume", 80, [(34, 3, 4)][..]),
    ("20,34", 81, []),
  )
  file = log_of("0,serve 0,34 {between} {gap},34 130,34 180,34")
  expect named(read_journal(file)) == expected
}
