// The machine or the log that's on the bench, and what the restorer is looking at.
import storage
import ./job { Job, MachineNumber, machine_count }
import ./logs { LoadedLog, LogFile, Logs, Source }
import ./machine/session { run_session }
import ./rules/events { EventLog }
import ./rules/figures { minutes_charted }
import ./rules/findings { Findings, investigate }
import ./rules/log_file { write_log }
import ./rules/retests { compare }
import ./rules/sifting { Windows, sift }
import ./rules/switches { Switch }

live job = storage.slot("pinball-job", Job())
live own = storage.slot("pinball-logs", Logs(), shows_notice: false)

pub var windows = Windows {}

pub live machine = @job.value.machine
pub live serviced = @job.value.serviced
pub live session = run_session(@machine, @serviced)

// The files have names of their own so that neither is read again when the rest of the slot
// changes.
live first_file = @own.value.first
live retest_file = @own.value.retest
pub live first_log = @first_file?.load()
pub live retest_log = if @first_log is none { none } else { @retest_file?.load() }
pub live is_unstored = @own.has_failed

// The restorer's own log, if that's what is on the bench.
pub live loaded = match @own.value.on_bench {
  :machine => none
  :first => @first_log
  :retest => @retest_log
}

pub live source = if @loaded is none { Source.machine } else { @own.value.on_bench }

// Each log is investigated by itself, so that none is evidence in another.
live machine_findings = investigate(sift(@session.recording, @windows))
pub live first_findings = investigate_log(@first_log, @windows)
pub live retest_findings = investigate_log(@retest_log, @windows)

fn investigate_log(given: LoadedLog?, chosen: Windows) -> Findings? {
  given.map(it => investigate(sift(it.log.recording(), chosen)))
}

pub live findings = match @source {
  :machine => @machine_findings
  :first => @first_findings else panic("the first log is on the bench")
  :retest => @retest_findings else panic("the retest is on the bench")
}

pub live comparisons = if @first_findings is some(first) and @retest_findings is some(retest) {
  some(compare(first, retest))
} else {
  none
}

// How many minutes the charts cover.
pub live span = minutes_charted(@findings.journal.end)

pub live pauses = @loaded?.log.paused_stretches() else []

// The proofs start from the recording and the windows that they're given, so those must be these.
live recording = @loaded?.log.recording() else @session.recording

tested claim @findings.journal.balls == @recording.balls
  and @findings.journal.raw.size == @recording.closures.size
  and @findings.journal.windows == @windows

pub var selected = prime_suspect()

fn prime_suspect() -> Switch {
  @findings.suspects.first()?.charge.switch else :left_ramp_top
}

pub fn select(switch: Switch) { @selected = switch }

pub fn set_windows(chosen: Windows) { @windows = chosen }

pub fn load_machine(number: MachineNumber) {
  if number == @machine { return }
  @job.change(it => it.load(number))
  @selected = prime_suspect()
}

pub fn load_next_machine() { load_machine(@machine % machine_count + 1) }

pub fn service(switch: Switch) { @job.change(it => it.service(switch)) }

pub fn undo_service(switch: Switch) {
  @job.change(it => it.undo_service(switch))
  @selected = switch
}

pub fn load_log(name: Str, log: EventLog) {
  file = LogFile { name, text: write_log(log.events) }
  @own.change(it => it.load_first(file))
  @selected = prime_suspect()
}

// Returns false if there's no log for it to be a retest of.
pub fn load_retest(name: Str, log: EventLog) -> Bool {
  file = LogFile { name, text: write_log(log.events) }
  was_invented = @source == :machine
  if not @own.change(it => it.load_retest(file)) { return false }
  if was_invented { @selected = prime_suspect() }
  true
}

// The same switch stays selected between a log and its retest, so that its charts can be compared.
pub fn show(chosen: Source) {
  changes_machine = (chosen == :machine) != (@source == :machine)
  @own.change(it => it.show(chosen))
  if changes_machine { @selected = prime_suspect() }
}

pub fn remove_logs() {
  show(:machine)
  @own.set(Logs())
}
