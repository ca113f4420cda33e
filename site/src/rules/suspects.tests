import ./findings { investigate }
import ./samples { journal_of, one_ball }
import ./switches { Switch }

test "a burst of bounces is one sighting" {
  closures = [
    (0, Switch.left_sling),
    (9, :left_sling),
    (20, :left_sling),
    (900, :left_sling),
    (2000, :left_sling),
    (2010, :left_sling),
  ]
  sightings = [Sighting { first: 0, last: 2 }, Sighting { first: 4, last: 5 }]
  charge = Charge { symptom: :bounce, switch: :left_sling }
  expect investigate(journal_of(closures, one_ball)).suspects
    == [Suspect { charge, sightings, chances: 3, longest_burst: 2 }]
}

fn burst(start: Int, bounces: Int) -> List<(Int, Switch)> {
  List.filled_by(bounces + 1, i => (start + i * 30, Switch.low_bumper))
}

test "only the switch's own bounces in one burst count toward its length" {
  (longest, expected) = each((9, false), (10, true))
  closures = burst(0, 8) + burst(1000, longest) + [(1015, :left_sling), (1045, :left_sling)]
  suspect = investigate(journal_of(closures, one_ball)).suspects[0]
  expect suspect.charge.switch == :low_bumper and suspect.sightings.size == 2
  expect suspect.longest_burst == longest and suspect.is_pattern() == expected
}

test "a hit in multiball was no chance to see a miss or a phantom" {
  alone = [
    (0, Switch.left_sling),
    (3, :lane_a),
    (1000, :popper),
    (2000, :scoop),
    (3000, :popper),
    (4000, :left_sling),
  ]
  crowded = [(6000, Switch.scoop), (7000, :left_sling)]
  suspects = investigate(journal_of(alone[..] + crowded, [(0, 9000), (5000, 9000)])).suspects
  expect suspects.map(it => (it.charge, it.sightings.size, it.chances)) == [
    (Charge { symptom: :miss, switch: :scoop }, 1, 2),
    (Charge { symptom: :phantom, switch: :lane_a, partner: :left_sling }, 1, 2),
  ]
}

test "three bounces are a pattern in 100 hits, but not in more" {
  (hits, bounces, expected) = each((100, 3, true), (101, 3, false), (5, 2, false))
  closures = List.filled_by(hits, i => (i * 1000, Switch.low_bumper))
    + List.filled_by(bounces, i => (i * 1000 + 9, Switch.low_bumper))
  expect investigate(journal_of(closures, one_ball)).suspects[0].is_pattern() == expected
}
