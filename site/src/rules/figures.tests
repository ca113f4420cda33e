import ./findings { investigate }
import ./recording { Closure, Recording }
import ./samples { Play, journal_of, recorded }
import ./sifting { Windows, sift }

// The scoop is hit twice, bounces, sets off a phantom, misses a ball, and is hit in multiball.
fn sample() -> Findings {
  closures = [
    (0, Switch.left_sling), (1000, :scoop), (1010, :scoop), (2000, :popper),
    (2500, :left_sling), (3009, :scoop), (3011, :lane_a), (4000, :popper),
    (300_000, :right_sling), (301_000, :popper),
    (600_000, :left_target), (601_000, :scoop),
  ]
  investigate(journal_of(closures, [(0, 700_000), (500_000, 700_000)]))
}

const whole = Focus { switch: :scoop, from_minute: 0, to_minute: 90 }

fn around(focus: Focus, side: Side) -> List<(Switch, List<Mark>)> {
  neighbors(sample(), focus, side).map(it => (it.switch, it.bar.marks))
}

fn filled(bars: [Bar]) -> List<(Int, List<Mark>)> {
  List.filled_by(bars.size, i => (Int(i), bars[i].marks)).filter(it => not it.1.is_empty())
}

test "neighbors leave out multiball" {
  expect around(whole, :before) == [(:left_sling, [:accepted, :accepted]), (:right_sling, [:miss])]
  expect around(whole, :after) == [(:popper, [:accepted, :accepted, :miss]), (:lane_a, [:phantom])]
  expect around(Focus { ..whole, switch: :lane_a }, :before) == [(:scoop, [:phantom])]
}

test "a moment on the edge of a range belongs to the later one" {
  expect around(Focus { ..whole, to_minute: 5 }, :before) == [(:left_sling, [:accepted, :accepted])]
  expect around(Focus { ..whole, from_minute: 5 }, :before) == [(:right_sling, [:miss])]
}

test "gaps are timed from the switch's last closure, even one outside the range" {
  entries = sample().journal.played
  expect filled(gaps(entries, whole)) == [(1, [:bounce]), (7, [:accepted]), (13, [:accepted])]
  expect filled(gaps(entries, Focus { ..whole, from_minute: 5 })) == [(13, [:accepted])]
}

test "each closure and miss is in the column for its minute" {
  expect filled(by_minute(sample(), :scoop))
    == [(0, [:accepted, :bounce, :accepted]), (1, [:miss]), (2, [:accepted])]
}

test "the columns widen until they take in the recording's last moment" {
  (end, minutes, column) =
    each((0, 5, 0), (5_399_999, 5, 17), (5_400_000, 10, 9), (28_799_999, 30, 15))
  recording = Recording { ..recorded([], []), closures: [Closure { at: end, switch: :scoop }], end }
  bars = by_minute(investigate(sift(recording, Windows {})), :scoop)
  expect minutes_per_column(end) == minutes and minutes_charted(end) == 18 * minutes
  expect bars.size == 18 and filled(bars) == [(column, [:accepted])]
}

test "a multiball stretch lasts until one ball is left" {
  balls = recorded([], [(0, 50), (10, 90), (20, 60), (100, 200), (200, 300)]).balls
  expect multiball_stretches(balls)
    == [Stretch { from: 10, to: 60 }, Stretch { from: 200, to: 200 }]
}

test "a moment is in the multiball strip just if several balls are in play" (
  stays: List<(u8, u8)>,
) {
  balls = stays.map(((a, b)) => (Int(min(a, b)), Int(max(a, b))))
  stretches = multiball_stretches(recorded([], balls).balls)
  for at in 0..=256 {
    is_crowded = balls.count(((served, drained)) => served <= at <= drained) > 1
    expect stretches.count(it => it.from <= at <= it.to) == Int(is_crowded)
  }
}

test "the neighbors' hits and phantoms agree with a plain count" (
  play: Play,
  side: Side,
  is_late: Bool,
) {
  findings = investigate(play.journal())
  (entries, from_minute) = (findings.journal.played, Int(is_late))
  var links = findings.hops.map(hop => (entries[hop.from], entries[hop.to]))
  for i in 1..max(1, entries.size) {
    if entries[i].verdict == :phantom { links.push((entries[i - 1], entries[i])) }
  }

  var expected = List<(Switch, Text)>()
  for (earlier, later) in links {
    (own, other) = match side {
      :before => (later, earlier)
      :after => (earlier, later)
    }

    if own.switch == :scoop and from_minute * 60_000 <= own.at < 180_000 {
      expected.push((other.switch, "{later.verdict.name}"))
    }
  }

  found = neighbors(findings, Focus { switch: :scoop, from_minute, to_minute: 3 }, side)
  shown = found.flat_map(
    it => it.bar.marks.filter(mark => mark != :miss).map(mark => (it.switch, "{mark.name}"))
  )
  expect shown.sorted_by(it => (Int(it.0), it.1[..]))
    == expected.sorted_by(it => (Int(it.0), it.1[..]))
  totals = found.map(it => it.bar.total())
  expect totals == totals.sorted().reversed()
}

test "a gap on the edge of two columns belongs to the later one" {
  column = each(1..gap_edges.size)
  edge = gap_edges[column]
  entries = journal_of([(0, :scoop), (edge - 1, :scoop), (2 * edge - 1, :scoop)], []).played
  expect filled(gaps(entries, whole)).map(it => (it.0, it.1.size)) == [(column - 1, 1), (column, 1)]
}
