// The machine that's on the bench, and what the restorer is looking at.
import storage
import ./job { Job, MachineNumber, machine_count }
import ./machine/session { run_session }
import ./rules/figures { minutes_charted }
import ./rules/sifting { Windows, sift }
import ./rules/suspects { investigate }
import ./rules/switches { Switch }

live job = storage.slot("pinball-job", Job())

pub var windows = Windows {}

pub live machine = @job.value.machine
pub live serviced = @job.value.serviced
pub live session = run_session(@machine, @serviced)
pub live findings = investigate(sift(@session.recording, @windows))

// How many minutes the charts cover.
pub live span = minutes_charted(@findings.journal.end)

// The proofs start from the recording and the windows that they're given, so those must be these.
tested claim @findings.journal.balls == @session.recording.balls
  and @findings.journal.entries.size == @session.recording.closures.size
  and @findings.journal.windows == @windows

pub var selected = prime_suspect()

fn prime_suspect() -> Switch {
  @findings.suspects.first()?.charge.switch else :left_ramp_top
}

pub fn select(switch: Switch) { @selected = switch }

pub fn set_windows(chosen: Windows) { @windows = chosen }

pub fn load_machine(number: MachineNumber) {
  if number == @machine { return }
  @job.change(it => it.load(number))
  @selected = prime_suspect()
}

pub fn load_next_machine() { load_machine(@machine % machine_count + 1) }

pub fn service(switch: Switch) { @job.change(it => it.service(switch)) }

pub fn undo_service(switch: Switch) {
  @job.change(it => it.undo_service(switch))
  @selected = switch
}
