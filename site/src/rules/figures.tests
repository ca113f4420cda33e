import ./samples { journal_of, recorded }
import ./suspects { investigate }

// The scoop is hit twice, bounces, sets off a phantom, misses a ball, and is hit in multiball.
fn sample() -> Findings {
  closures = [
    (0, Switch.left_sling), (1000, :scoop), (1010, :scoop), (2000, :popper),
    (2500, :left_sling), (3009, :scoop), (3011, :lane_a), (4000, :popper),
    (300_000, :right_sling), (301_000, :popper),
    (600_000, :left_target), (601_000, :scoop),
  ]
  investigate(journal_of(closures, [(0, 700_000), (500_000, 700_000)]))
}

const whole = Focus { switch: :scoop, from_minute: 0, to_minute: 90 }

fn around(focus: Focus, side: Side) -> List<(Switch, List<Mark>)> {
  neighbors(sample(), focus, side).map(it => (it.switch, it.bar.marks))
}

fn filled(bars: [Bar]) -> List<(Int, List<Mark>)> {
  List.filled_by(bars.size, i => (Int(i), bars[i].marks)).filter(it => not it.1.is_empty())
}

test "neighbors leave out multiball" {
  expect around(whole, :before) == [(:left_sling, [:accepted, :accepted]), (:right_sling, [:miss])]
  expect around(whole, :after) == [(:popper, [:accepted, :accepted, :miss]), (:lane_a, [:phantom])]
  expect around(Focus { ..whole, switch: :lane_a }, :before) == [(:scoop, [:phantom])]
}

test "a moment on the edge of a range belongs to the later one" {
  expect around(Focus { ..whole, to_minute: 5 }, :before) == [(:left_sling, [:accepted, :accepted])]
  expect around(Focus { ..whole, from_minute: 5 }, :before) == [(:right_sling, [:miss])]
}

test "gaps are timed from the switch's last closure, even one outside the range" {
  entries = sample().journal.entries
  expect filled(gaps(entries, whole)) == [(1, [:bounce]), (7, [:accepted]), (13, [:accepted])]
  expect filled(gaps(entries, Focus { ..whole, from_minute: 5 })) == [(13, [:accepted])]
}

test "each closure and miss is in the column for its minute" {
  expect filled(by_minute(sample(), :scoop))
    == [(0, [:accepted, :bounce, :accepted]), (1, [:miss]), (2, [:accepted])]
}

test "a multiball stretch lasts until one ball is left" {
  balls = recorded([], [(0, 50), (10, 90), (20, 60), (100, 200), (200, 300)]).balls
  expect multiball_stretches(balls)
    == [Stretch { from: 10, to: 60 }, Stretch { from: 200, to: 200 }]
}
