// The switches of the machine.
import json { Json }

pub table Kind | label: Str         | has_coil: Bool {
  rollover     | "rollover wire"    | false
  gate         | "gate microswitch" | false
  opto         | "opto beam"        | false
  target       | "stand-up target"  | false
  bumper       | "pop bumper skirt" | true
  sling        | "slingshot leaf"   | true
}

// As in a service manual, a switch's number is its column in the wiring matrix and then its row.
pub table Switch   | number: Int | label: Str         | kind: Kind {
  shooter          | 11          | "Shooter lane"     | :rollover
  outhole          | 12          | "Outhole"          | :rollover
  left_outlane     | 13          | "Left outlane"     | :rollover
  left_inlane      | 14          | "Left inlane"      | :rollover
  right_inlane     | 15          | "Right inlane"     | :rollover
  right_outlane    | 16          | "Right outlane"    | :rollover
  shooter_gate     | 17          | "Shooter gate"     | :gate
  left_sling       | 21          | "Left sling"       | :sling
  right_sling      | 22          | "Right sling"      | :sling
  left_bumper      | 23          | "Left bumper"      | :bumper
  right_bumper     | 24          | "Right bumper"     | :bumper
  low_bumper       | 25          | "Low bumper"       | :bumper
  scoop            | 26          | "Scoop"            | :opto
  popper           | 27          | "Popper"           | :opto
  lane_a           | 31          | "Top lane A"       | :rollover
  lane_b           | 32          | "Top lane B"       | :rollover
  lane_c           | 33          | "Top lane C"       | :rollover
  left_target      | 34          | "Left target"      | :target
  center_target    | 35          | "Center target"    | :target
  right_target     | 36          | "Right target"     | :target
  orbit_entry      | 37          | "Orbit entry"      | :rollover
  left_ramp_entry  | 41          | "Left ramp entry"  | :gate
  left_ramp_top    | 42          | "Left ramp top"    | :opto
  left_ramp_exit   | 43          | "Left ramp exit"   | :rollover
  right_ramp_entry | 44          | "Right ramp entry" | :gate
  right_ramp_top   | 45          | "Right ramp top"   | :opto
  orbit_top        | 46          | "Orbit top"        | :opto
  orbit_exit       | 47          | "Orbit exit"       | :gate
}

pub Switch is Json

pub fn Switch.column(self) -> Int { @number / 10 }

pub fn Switch.row(self) -> Int { @number % 10 }

test "no two switches have the same place in the matrix" {
  expect Set.of(Switch.all.map(switch => (switch.column(), switch.row()))).size == Switch.all.size
}
