// The machine or the log that's on the bench, and what the restorer is looking at.
import storage
import ./job { Job, MachineNumber, machine_count }
import ./logs { LogFile, Logs, Source }
import ./machine/session { run_session }
import ./rules/events { EventLog }
import ./rules/figures { minutes_charted }
import ./rules/log_file { write_log }
import ./rules/sifting { Windows, sift }
import ./rules/suspects { investigate }
import ./rules/switches { Switch }

live job = storage.slot("pinball-job", Job())
live own = storage.slot("pinball-logs", Logs(), shows_notice: false)

pub var windows = Windows {}

pub live machine = @job.value.machine
pub live serviced = @job.value.serviced
pub live session = run_session(@machine, @serviced)

live first_file = @own.value.first
pub live first_log = @first_file?.load()
pub live is_unstored = @own.has_failed

// The restorer's own log, if that's what is on the bench.
pub live loaded = if @own.value.on_bench == :first { @first_log } else { none }
pub live source = if @loaded is none { Source.machine } else { @own.value.on_bench }

live recording = @loaded?.log.recording() else @session.recording
pub live findings = investigate(sift(@recording, @windows))

// How many minutes the charts cover.
pub live span = minutes_charted(@findings.journal.end)

// The proofs start from the recording and the windows that they're given, so those must be these.
tested claim @findings.journal.balls == @recording.balls
  and @findings.journal.entries.size == @recording.closures.size
  and @findings.journal.windows == @windows

pub var selected = prime_suspect()

fn prime_suspect() -> Switch {
  @findings.suspects.first()?.charge.switch else :left_ramp_top
}

pub fn select(switch: Switch) { @selected = switch }

pub fn set_windows(chosen: Windows) { @windows = chosen }

pub fn load_machine(number: MachineNumber) {
  if number == @machine { return }
  @job.change(it => it.load(number))
  @selected = prime_suspect()
}

pub fn load_next_machine() { load_machine(@machine % machine_count + 1) }

pub fn service(switch: Switch) { @job.change(it => it.service(switch)) }

pub fn undo_service(switch: Switch) {
  @job.change(it => it.undo_service(switch))
  @selected = switch
}

pub fn load_log(name: Str, log: EventLog) {
  file = LogFile { name, text: write_log(log.events) }
  @own.change(it => it.load_first(file))
  @selected = prime_suspect()
}

pub fn show(chosen: Source) {
  if chosen == @source { return }
  @own.change(it => it.show(chosen))
  @selected = prime_suspect()
}

pub fn remove_logs() {
  show(:machine)
  @own.set(Logs())
}
