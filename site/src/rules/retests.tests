import ./causes { Cause }
import ./samples {
  bouncing_log, each_minute, good_trips, half_bad_log, log_of, read_findings, repeating_trips,
  run_of, trip_at, trips, with_lines,
}
import ./sifting { Windows }
import ./switches { Switch }

fn compared(first: Str, retest: Str, windows: Windows = Windows {}) -> List<(Text, Outcome)> {
  compare(read_findings(first, windows), read_findings(retest, windows))
    .map(it => ("{it.charge.switch.number}: {shown(it.first)}, {shown(it.retest)}", it.outcome))
}

fn shown(share: Share) -> Text { "{share.sightings} of {share.chances}" }

test "it's cured once the old rate would have given five sightings" {
  expect compared(half_bad_log(), good_trips(10)) == [("42: 5 of 10, 0 of 10", :cured)]
  expect compared(half_bad_log(), good_trips(9))
    == [("42: 5 of 10, 0 of 9", :unproved([:too_few_chances(1, :adjustment)]))]
}

test "the chances that are needed are rounded up" {
  first = trips(10, trip => trip < 3)
  expect compared(first, good_trips(16))[0].1 == :unproved([:too_few_chances(1, :adjustment)])
  expect compared(first, good_trips(17))[0].1 == :cured
}

test "nothing is cured while a window is narrowed, though a wider one will do" {
  for windows in [Windows { bounce: 39 }, Windows { bounce: 80, phantom: 7 }] {
    expect compared(half_bad_log(), good_trips(10), windows)[0].1 == :unproved([:narrow_window])
  }

  expect compared(half_bad_log(), good_trips(10), Windows { bounce: 41, phantom: 9 })[0].1 == :cured
}

test "one bad trip in ten is unproved, and three are still there" {
  expect compared(half_bad_log(), trips(10, trip => trip < 1))
    == [("42: 5 of 10, 1 of 10", :unproved([:still_seen(24), :too_few_chances(1, :adjustment)]))]
  expect compared(half_bad_log(), trips(10, trip => trip < 3))
    == [("42: 5 of 10, 3 of 10", :still_there)]
}

test "a few sightings don't stop a cure if they're under 3%" {
  expect compared(half_bad_log(), trips(33, trip => trip < 1))[0].1 == :unproved([:still_seen(1)])
  expect compared(half_bad_log(), trips(34, trip => trip < 1))[0].1 == :cured
  expect compared(half_bad_log(), trips(100, trip => trip < 3))[0].1 == :still_there
  expect compared(half_bad_log(), trips(101, trip => trip < 3))[0].1 == :cured
}

test "a pattern that's only in the retest is new, and a stray in both isn't listed" {
  expect compared(good_trips(10), half_bad_log()) == [("42: 0 of 10, 5 of 10", :new)]
  expect compared(trips(10, trip => trip < 2), half_bad_log()) == [("42: 2 of 10, 5 of 10", :new)]
  expect compared(trips(10, trip => trip < 2), trips(10, trip => trip < 2)) == []
}

test "where heat is blamed, only the chances from its minute count" {
  first = trips(40, trip => trip >= 30)
  expect compared(first, good_trips(49))
    == [("42: 10 of 40, 0 of 49", :unproved([:too_few_chances(1, :heat(30))]))]
  expect compared(first, good_trips(50)) == [("42: 10 of 40, 0 of 50", :cured)]

  // They have to come after the last miss too.
  expect compared(first, trips(50, trip => trip == 30))[0].1
    == :unproved([:too_few_chances(1, :heat(30))])
  expect compared(first, trips(51, trip => trip == 30))[0].1 == :cured
  expect compared(first, trips(49, trip => trip == 29))[0].1
    == :unproved([:too_few_chances(1, :heat(30))])
}

test "a retest that never comes near the switch proves nothing" {
  expect compared(half_bad_log(), "ms,event\n0,11")
    == [("42: 5 of 10, 0 of 0", :unproved([:too_few_chances(10, :adjustment), :no_hit]))]
}

// The bumper is hit once a second, and each time it sets off the left target or doesn't.
fn bumps(bumper: Int, shakes: Bool) -> Text {
  var file = "ms,event\n0,serve\n"
  for second in 0..5 {
    file.add("{second * 1000},{bumper}\n")
    if shakes { file.add("{second * 1000 + 2},34\n") }
  }

  file
}

test "a target that has stopped firing isn't cured until a ball has closed it" {
  expect compared(bumps(23, true), bumps(23, false))
    == [("34: 5 of 5, 0 of 5", :unproved([:no_hit]))]
  expect compared(bumps(23, true), with_lines(bumps(23, false), "9000,34"))[0].1 == :cured
  expect compared(bumps(23, true), with_lines(bumps(23, false), "9000,24 9002,34"))[0].1
    == :unproved([:no_hit])
}

test "a phantom with another partner is another suspect" {
  expect compared(bumps(23, true), bumps(24, true)) == [
    ("34: 5 of 5, 0 of 0", :unproved([:too_few_chances(5, :vibration), :no_hit])),
    ("34: 0 of 0, 5 of 5", :new),
  ]
}

test "a bounce's chances are the switch's hits, even with no ball in play" {
  chatter = "ms,event\n0,14\n9,14\n100,14\n109,14\n200,14\n209,14"
  quiet = "ms,event\n0,14\n100,14\n200,14\n300,14"
  expect compared(chatter, quiet)
    == [("14: 3 of 3, 0 of 4", :unproved([:too_few_chances(1, :worn_contacts)]))]
  expect compared(chatter, quiet + "\n400,14") == [("14: 3 of 3, 0 of 5", :cured)]
}

test "a bounce's or a phantom's chances count from its last sighting too" {
  (echo, cause) = each((23, Cause.worn_contacts), (34, :vibration))
  first = log_of("0,serve 0,23 2,{echo} 1000,23 1002,{echo} 2000,23 2002,{echo}")
  for (clean, expected) in [(4, Outcome.unproved([:too_few_chances(1, cause)])), (5, :cured)] {
    var retest = log_of("0,serve 0,34")
    for second in 1..=50 + clean {
      retest.add("{second * 1000},23\n")
      if second == 50 { retest.add("50002,{echo}\n") }
    }

    expect compared(first, retest).map(row => row.1) == [expected]
  }
}

test "playing just the chances that are asked for gets a cure, and one fewer doesn't" (
  played: u8,
  bad: u8,
  delay: u8,
) {
  first = trips(12, trip => trip < 3 + Int(bad) % 9)
  (count, slips) = (Int(played) % 30 + 2, Int(played) % 3)
  start = Int(delay) % (count - 1)
  :unproved(lacks) =
    compared(first, trips(count, trip => start <= trip < start + slips))[0].1 else return
  more = lacks
      .map(lack => match lack {
        :still_seen(chances) | :too_few_chances(chances, _) => chances
        else => 1
      })
      .max()
    else 0
  expect compared(first, trips(count + more, trip => start <= trip < start + slips))[0].1 == :cured
  expect compared(first, trips(count + more - 1, trip => start <= trip < start + slips))[0].1
    != :cured
}

test "a switch that closes twice for every ball isn't cured at any window, if 80 ms would show it" (
  switch: Switch,
  gap: u8,
  bounce: u8,
  balls: u8,
) {
  twice = [(0, switch.number), (1 + Int(gap) % 80, switch.number)]
  first = each_minute(10, [(0, switch.number), (20, switch.number)])
  windows = Windows { bounce: 40 + Int(bounce) % 41 }
  [(_, outcome)] = compared(first, each_minute(3 + Int(balls) % 50, twice), windows)
    else panic("the bounce is the only pattern")
  expect outcome != :cured
}

test "slow repeats hold back the cure of that switch's bounce, and no other cure" {
  expect compared(half_bad_log(), repeating_trips(5, 45)) == [("42: 5 of 10, 0 of 15", :cured)]
  expect compared(bouncing_log(), each_minute(10, [(0, 34), (1000, 35), (1050, 35)]))
    == [("34: 10 of 10, 0 of 10", :cured)]
}

test "where a cold retest can't cure a heat fault, it can't after one stray miss either" (
  onset: u8,
  warm_minutes: u8,
  stray: u8,
  cold_trips: u8,
) {
  (start, length) = (20 + Int(onset) % 40, 6 + Int(warm_minutes) % 20)
  heated = trips(start + length, trip => trip >= start and trip % 2 == 0)
  extra = trip_at(Int(stray) % (start + length) * 60_000 + 30_000, true)
  cold = trips(Int(cold_trips) + 1, _ => false, apart: 4000)
  for first in [heated, with_lines(heated, extra)] {
    expect compared(first, cold)[0].1 is :unproved(_)
  }
}

test "after one long burst, a rate that's just the same is no cure, and a new burst is new" {
  first = with_lines(log_of("0,serve"), run_of(34, 0, 40, 1000) + run_of(34, 20, 10, 20))
  for (hits, expected) in [(240, Outcome.unproved([:no_rarer(1)])), (241, :cured)] {
    retest = with_lines(log_of("0,serve"), run_of(34, 0, hits, 1000) + run_of(34, 20, 6, 1000))
    expect compared(first, retest) == [("34: 1 of 40, 6 of {hits}", expected)]
    expect compared(retest, first) == [("34: 6 of {hits}, 1 of 40", :new)]
  }
}
