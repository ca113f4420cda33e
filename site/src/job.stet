// What the browser remembers: the machine that's on the bench, and the repairs that were made.
import json { Json }
import ./rules/switches { Switch }

pub const machine_count = 9999

pub type MachineNumber = Int where 1 <= it <= machine_count, "Machines are numbered from 1 to 9999."

// `serviced` has the repairs of the machine on the bench, and `put_away` has those of the others.
pub type Job {
  pub readonly machine: MachineNumber = 1,
  pub readonly serviced: List<Switch> = [],
  put_away: Map<Int, List<Switch>> = Map(),
}

pub Job is Json

pub fn Job.new() -> Job { Job {} }

pub spec fn Job.is_serviced(self, machine: MachineNumber, switch: Switch) -> Bool {
  if machine == @machine { return @serviced.has(switch) }
  @put_away.get(machine) is some(repairs) and repairs.has(switch)
}

pub fn Job.load(edit self, number: MachineNumber) {
  claim @machine == number

  // No machine loses a repair, or gets another's.
  claim every machine: MachineNumber {
    every switch: Switch {
      @is_serviced(machine, switch) == old @is_serviced(machine, switch)
    }
  }

  @put_away[@machine] = @serviced
  @serviced = @put_away.swap_remove(number) else []
  @machine = number
}

pub fn Job.service(edit self, mended: Switch) {
  claim @machine == old @machine
  claim every machine: MachineNumber {
    every switch: Switch {
      @is_serviced(machine, switch)
        == (old @is_serviced(machine, switch) or (machine == @machine and switch == mended))
    }
  }

  if not @serviced.has(mended) { @serviced.push(mended) }
}

pub fn Job.undo_service(edit self, mended: Switch) {
  claim @machine == old @machine
  claim every machine: MachineNumber {
    every switch: Switch {
      @is_serviced(machine, switch)
        == (old @is_serviced(machine, switch) and not (machine == @machine and switch == mended))
    }
  }

  @serviced.retain(other => other != mended)
}
