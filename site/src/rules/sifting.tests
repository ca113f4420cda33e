import ./samples { journal_of, log_of, one_ball, read_journal, recorded }

fn verdicts(journal: Journal) -> List<Verdict> { journal.played.map(entry => entry.verdict) }

test "a bounce is timed from the switch's last closure, up to the edge of the window" {
  journal = journal_of([(0, :scoop), (40, :scoop), (80, :scoop), (121, :scoop)], one_ball)
  expect verdicts(journal) == [:accepted, :bounce, :bounce, :accepted]
}

test "a bounce is still found with another switch in between" {
  journal = journal_of([(0, :scoop), (15, :lane_a), (17, :scoop)], one_ball)
  expect verdicts(journal) == [:accepted, :accepted, :bounce]
}

test "of two switches that close together, the later is the phantom" {
  journal = journal_of([(0, :scoop), (8, :lane_a), (500, :scoop), (509, :lane_a)], one_ball)
  expect verdicts(journal) == [:accepted, :phantom, :accepted, :accepted]
}

test "with two balls in play, it's unclear whether the later was a phantom" {
  journal = journal_of([(0, :scoop), (3, :lane_a)], [(0, 900), (0, 1)])
  expect verdicts(journal) == [:accepted, :unclear]
}

test "a hit that comes with the bounce of a ball that has drained isn't called a phantom" {
  journal = journal_of([(100, :outhole), (109, :outhole), (112, :scoop)], [(0, 100), (0, 900)])
  expect verdicts(journal) == [:accepted, :bounce, :unclear]
}

test "a switch is never its own phantom" {
  recording = recorded([(0, :scoop), (5, :scoop)], one_ball)
  expect verdicts(sift(recording, Windows { bounce: 2, phantom: 8 })) == [:accepted, :accepted]
}

test "a closure that comes with another switch isn't accepted for having closed twice" {
  recording = recorded([(0, :scoop), (2, :lane_a), (8, :lane_a), (11, :lane_a)], one_ball)
  expect verdicts(sift(recording, Windows { bounce: 2, phantom: 8 }))
    == [:accepted, :phantom, :unclear, :accepted]
}

test "a hit gets the blame for one phantom at most" {
  journal = journal_of([(0, :scoop), (2, :lane_a), (4, :lane_b)], one_ball)
  expect verdicts(journal) == [:accepted, :phantom, :unclear]
}

test "closures at the same moment keep their order, even with windows of nothing" {
  recording = recorded([(5, :scoop), (5, :lane_a), (5, :scoop), (6, :scoop)], one_ball)
  expect verdicts(sift(recording, Windows { bounce: 0, phantom: 0 }))
    == [:accepted, :phantom, :bounce, :accepted]
}

fn raw_verdicts(lines: Str) -> List<Verdict> {
  read_journal(log_of(lines)).played_and_pressed.map(entry => entry.verdict)
}

test "the order of the lines decides what's in a pause, and that sets nothing else aside" {
  expect raw_verdicts("0,serve 2000,23 2000,pause 2000,24 3000,34 3000,resume 3000,35 3020,34")
    == [:accepted, :by_hand, :by_hand, :accepted, :accepted]
}

test "a pause that's never resumed lasts to the end" {
  expect raw_verdicts("0,pause 1,23 2,resume 3,23 4,pause 5,23 9000,24")
    == [:by_hand, :accepted, :by_hand, :by_hand]
}

test "the windows reach across a short pause, and a press doesn't lengthen them" {
  expect raw_verdicts("0,serve 0,23 1,pause 2,35 3,resume 4,34") == [:accepted, :by_hand, :phantom]
  expect raw_verdicts("0,23 1,pause 30,23 31,resume 40,23") == [:accepted, :by_hand, :bounce]
  expect raw_verdicts("0,23 1,pause 30,23 31,resume 41,23") == [:accepted, :by_hand, :accepted]
}

test "a switch whose only closure was set aside has still closed" {
  silent = journal_of([(0, :scoop), (3, :left_target)], one_ball).never_closed()
  expect silent == Switch.all.filter(it => it is not :scoop | :left_target)
}

test "a switch is only by hand if it was pressed, and never closed outside a pause" {
  file = log_of("0,serve 0,23 3,34 5,pause 6,23 7,34 8,35 9,resume")
  journal = read_journal(file)
  expect journal.only_by_hand() == [:center_target]
  expect journal.never_closed() == Switch.all.filter(it => it is not :left_bumper | :left_target)
}

test "a tally counts each verdict" {
  counts = [(Verdict.accepted, 5), (:bounce, 3), (:phantom, 2), (:unclear, 1), (:by_hand, 4)]
  entries =
    counts.flat_map(((verdict, n)) => List.filled(n, Entry { at: 0, switch: :scoop, verdict }))
  expect Tally(entries) == Tally {
    raw: 15,
    accepted: 5,
    set_aside: 10,
    bounces: 3,
    phantoms: 2,
    unclear: 1,
    by_hand: 4,
  }
}
