test "a ball can't skip part of a ramp" {
  expect unavoidable_between(:left_ramp_entry, :left_ramp_exit) == [:left_ramp_top]
  expect unavoidable_between(:left_sling, :left_ramp_exit) == [:left_ramp_entry, :left_ramp_top]
  expect unavoidable_between(:left_ramp_top, :scoop) == [:left_ramp_exit, :left_inlane]
}

test "a shot that may have rolled back didn't have to reach the top" {
  expect unavoidable_between(:right_ramp_entry, :right_inlane) == []
}

test "a ball that took one of three lanes didn't have to take any one of them" {
  expect unavoidable_between(:shooter_gate, :left_bumper) == []
  expect unavoidable_between(:shooter, :left_bumper) == [:shooter_gate]
}

test "nothing is blamed where no route exists" {
  expect unavoidable_between(:outhole, :lane_a) == []
  expect unavoidable_between(:scoop, :shooter) == []
}

// Warshall's algorithm, which says for each two switches whether a route joins them.
fn joined_without(blocked: Switch?) -> List<List<Bool>> {
  var joined = Switch.all.map(from => Switch.all.map(to => leads_to(from, to)))
  for via, switch in Switch.all {
    if switch == blocked { continue }
    for from in 0..joined.size {
      for to in 0..joined.size {
        if joined[from][via] and joined[via][to] { joined[from][to] = true }
      }
    }
  }

  joined
}

test "every pair of switches agrees with a plain model" {
  joined = joined_without(none)
  detours = Switch.all.map(switch => joined_without(switch))
  for i, from in Switch.all {
    for j, to in Switch.all {
      expected = Switch.all.filter(switch => joined[i][j] and not detours[Int(switch)][i][j])
      expect unavoidable_between(from, to).sorted_by(switch => Int(switch)) == expected
    }
  }
}

test "a switch can show misses just if blocking it parts two different switches" {
  joined = joined_without(none)
  for switch in Switch.all {
    var detours = joined_without(switch)
    for i in 0..joined.size { detours[i][i] = joined[i][i] }
    expect can_show_misses(switch) == (detours != joined)
  }
}
