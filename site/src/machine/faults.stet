// The faults that are hidden in a machine.
import random { Rng }
import ../rules/clues { Charge }
import ../rules/recording { Closure, minute }
import ../rules/switches { Switch }

pub type Trouble =
  | misses
  | misses_when_warm(from_minute: Int)
  | chatters
  | fires_with(trigger: Switch)

// The trouble shows on about `percent` of the occasions when it could.
pub data Fault { switch: Switch, trouble: Trouble, percent: Int }

// No switch is in two of these lists, so none has two faults, and every trigger is itself sound.
const may_miss = [Switch.shooter_gate, :orbit_entry, :left_ramp_entry, :left_ramp_exit]
const may_fade = [Switch.left_ramp_top, :orbit_top, :scoop]
const may_chatter = [Switch.left_inlane, :right_target, :lane_b, :right_bumper, :right_ramp_entry]

// Each pair is a switch, and the one that sets it off.
const may_be_set_off = [
  (Switch.lane_a, Switch.left_bumper),
  (:center_target, :low_bumper),
  (:left_outlane, :left_sling),
  (:right_outlane, :right_sling),
  (:right_ramp_top, :right_inlane),
  (:orbit_exit, :popper),
]

pub fn plant_faults(edit rng: Rng) -> List<Fault> {
  var faults = List<Fault>()
  for switch in rng.sample(may_miss, 1) {
    faults.push(Fault { switch, trouble: :misses, percent: rng.between(14, 26) })
  }

  for switch in rng.sample(may_fade, 1) {
    trouble = Trouble.misses_when_warm(rng.between(35, 55))
    faults.push(Fault { switch, trouble, percent: rng.between(35, 55) })
  }

  chattering = rng.between(1, 2)
  for switch in rng.sample(may_chatter, chattering) {
    faults.push(Fault { switch, trouble: :chatters, percent: rng.between(18, 40) })
  }

  for (switch, trigger) in rng.sample(may_be_set_off, 3 - chattering) {
    faults.push(Fault { switch, trouble: :fires_with(trigger), percent: rng.between(12, 25) })
  }

  faults
}

pub fn Fault.can_show(self, crossing: Closure) -> Bool {
  match @trouble {
    :misses | :chatters => crossing.switch == @switch
    :misses_when_warm(from_minute) =>
      crossing.switch == @switch and crossing.at >= from_minute * minute
    :fires_with(trigger) => crossing.switch == trigger
  }
}

fn with_bounces(edit rng: Rng, crossing: Closure, bounces: Int) -> List<Closure> {
  var closures: List<Closure> = [crossing], at = crossing.at
  for _ in 0..bounces {
    at += rng.between(4, 22)
    closures.push(Closure { at, switch: crossing.switch })
  }

  closures
}

// What's logged in place of a crossing on which the fault shows.
pub fn Fault.distort(self, edit rng: Rng, crossing: Closure) -> List<Closure> {
  match @trouble {
    :misses | :misses_when_warm(_) => []
    :chatters => {
      bounces = rng.between(1, 3)
      with_bounces(edit rng, crossing, bounces)
    }
    :fires_with(_) => [crossing, Closure { at: crossing.at + rng.between(1, 4), switch: @switch }]
  }
}

// What a detective who found this fault would report.
pub fn Fault.charge(self) -> Charge {
  match @trouble {
    :misses | :misses_when_warm(_) => Charge { symptom: :miss, switch: @switch }
    :chatters => Charge { symptom: :bounce, switch: @switch }
    :fires_with(partner) => Charge { symptom: :phantom, switch: @switch, partner }
  }
}
