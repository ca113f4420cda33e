import ./findings { investigate }
import ./paths { unavoidable_between }
import ./samples { Play, journal_of, one_ball }

fn first_sequence(closures: [(Int, Switch)], balls: [(Int, Int)]) -> List<(Switch, Mark, Int?)> {
  findings = investigate(journal_of(closures, balls))
  sequence_of(findings, findings.suspects[0].sightings[0]).steps
    .map(it => (it.switch, it.mark, it.gap))
}

test "a miss is shown in its place, with two hits on each side" {
  closures = [
    (0, Switch.lane_a),
    (100, :low_bumper),
    (300, :left_sling),
    (600, :popper),
    (1000, :right_sling),
    (1500, :outhole),
  ]
  expect first_sequence(closures, one_ball) == [
    (:low_bumper, :accepted, none),
    (:left_sling, :accepted, 200),
    (:scoop, :miss, none),
    (:popper, :accepted, 300),
    (:right_sling, :accepted, 400),
  ]
}

test "a sequence doesn't run on into the next ball" {
  closures = [(0, Switch.left_sling), (500, :outhole), (503, :lane_a), (2000, :shooter)]
  expect first_sequence(closures, [(0, 600), (2000, 3000)])
    == [(:left_sling, :accepted, none), (:outhole, :accepted, 500), (:lane_a, :phantom, 3)]
}

test "a bounce in multiball is shown without the other balls' hits" {
  closures = [(0, Switch.scoop), (500, :lane_a), (515, :popper), (530, :lane_a), (900, :outhole)]
  expect first_sequence(closures, [(0, 900), (0, 2000)])
    == [(:lane_a, :accepted, none), (:lane_a, :bounce, 30)]
}

test "a bounce of the outhole after the only ball has drained isn't said to be in multiball" {
  closures = [(0, Switch.left_outlane), (500, :outhole), (509, :outhole), (4000, :shooter)]
  findings = investigate(journal_of(closures, [(0, 500), (4000, 9000)]))
  sequence = sequence_of(findings, findings.suspects[0].sightings[0])
  expect not sequence.is_multiball
  expect sequence.steps.map(it => (it.switch, it.mark))
    == [(:left_outlane, :accepted), (:outhole, :accepted), (:outhole, :bounce)]
}

test "every sequence is a piece of the log, with each miss just before the hit that showed it" (
  play: Play,
) {
  findings = investigate(play.journal())
  entries = findings.journal.played
  for sighting in findings.suspects.flat_map(suspect => suspect.sightings) {
    sequence = sequence_of(findings, sighting)
    expect sequence.at == entries[sighting.first].at

    var shown =
      List.filled_by(entries.size, i => Int(i)).filter(i => sighting.first <= i <= sighting.last)
    if sequence.is_multiball {
      shown.retain(i => entries[i].switch == entries[sighting.first].switch)
    } else {
      var first = sighting.first, last = sighting.last
      for hop in findings.hops.filter(
        hop => hop.from <= sighting.last and sighting.first <= hop.to
      ) {
        first = min(first, hop.from)
        last = max(last, hop.to)
      }

      shown = List.filled_by(last - first + 1, i => first + i)
    }

    var expected = List<(Switch, Text, Int?)>()
    for k, i in shown {
      if k > 0
          and not sequence.is_multiball
          and findings.hops.first_where(hop => hop.to == i) is some(hop)
          and entries[hop.from].switch != entries[i].switch {
        for switch in unavoidable_between(entries[hop.from].switch, entries[i].switch) {
          if entries[hop.from + 1..i].any(it => it.switch == switch) { continue }
          expected.push((switch, "miss", none))
        }
      }

      gap = if k > 0 { some(entries[i].at - entries[shown[k - 1]].at) } else { none }
      expected.push((entries[i].switch, "{entries[i].verdict.name}", gap))
    }

    expect sequence.steps.map(it => (it.switch, "{it.mark.name}", it.gap)) == expected
  }
}
