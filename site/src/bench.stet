// The machine or the log that's on the bench, and what the restorer is looking at.
import storage
import ./job { Job, MachineNumber, machine_count }
import ./logs { LoadedLog, LogFile, Logs, Source }
import ./machine/session { run_session }
import ./rules/events { EventLog }
import ./rules/figures { minutes_charted }
import ./rules/findings { Findings, investigate }
import ./rules/log_file { write_log }
import ./rules/retests { compare }
import ./rules/sifting { Windows, sift }
import ./rules/switches { Switch }

live job = storage.slot("pinball-job", Job())
live own = storage.slot("pinball-logs", Logs(), shows_notice: false)

pub var windows = Windows {}

pub live machine = @job.value.machine
pub live serviced = @job.value.serviced
pub live session = run_session(@machine, @serviced)

// The files have names of their own so that neither is read again when the rest of the slot
// changes.
live first_file = @own.value.first
live retest_file = @own.value.retest
pub live first_log = @first_file?.load()
pub live retest_log = if @first_log is none { none } else { @retest_file?.load() }
pub live is_unstored = @own.has_failed

// One of the restorer's own logs, with what was found in it.
pub data InvestigatedLog { source: Source, name: Str, log: read EventLog, findings: Findings }

// Each log is investigated by itself, so that none is evidence in another.
live machine_findings = investigate(sift(@session.recording, @windows))
pub live investigated_first = investigate_log(:first, @first_log, @windows)
pub live investigated_retest = investigate_log(:retest, @retest_log, @windows)

fn investigate_log(source: Source, given: LoadedLog?, chosen: Windows) -> InvestigatedLog? {
  loaded = try given
  found = investigate(sift(loaded.log.recording(), chosen))
  InvestigatedLog { source, name: loaded.name, log: loaded.log, findings: found }
}

// What's on the bench is this log, or else the invented machine. The stored choice can't be taken
// for it, since that may name a log that no longer loads.
pub live own_log = match @own.value.on_bench {
  :machine => none
  :first => @investigated_first
  :retest => @investigated_retest
}

pub live is_invented = @own_log is none
pub live findings = @own_log?.findings else @machine_findings

pub live comparisons = if @investigated_first is some(first)
    and @investigated_retest is some(retest) {
  some(compare(first.findings, retest.findings))
} else {
  none
}

// How many minutes the charts cover.
pub live span = minutes_charted(@findings.journal.end)

// This has a name of its own so that the pauses aren't found again whenever a window moves.
live own_events = @own_log?.log
pub live pauses = @own_events?.paused_stretches() else []

// The proofs start from the recording and the windows that they're given, so those must be these.
live recording = @own_events?.recording() else @session.recording

tested claim @findings.journal.balls == @recording.balls
  and @findings.journal.played_and_pressed.size == @recording.closures.size
  and @findings.journal.windows == @windows

pub var selected = prime_suspect()

fn prime_suspect() -> Switch {
  @findings.suspects.first()?.charge.switch else :left_ramp_top
}

// Each first log is taken to be of another real machine, even if it's the same file again. Its
// retests are of the same one.
type Identity = invented(MachineNumber) | real(Int)

var first_logs_loaded = 0
live identity = if @is_invented { Identity.invented(@machine) } else { :real(@first_logs_loaded) }

// The prime suspect is selected just when another machine comes on the bench. So the same switch
// stays selected between a log and its retest, and its charts can be compared.
fn change_bench<T>(change: fn() -> T) -> T {
  before = @identity
  outcome = change()
  if @identity != before { @selected = prime_suspect() }
  outcome
}

pub fn select(switch: Switch) { @selected = switch }

pub fn set_windows(chosen: Windows) { @windows = chosen }

pub fn load_machine(number: MachineNumber) {
  if number == @machine { return }
  change_bench(() => @job.change(it => it.load(number)))
}

pub fn load_next_machine() { load_machine(@machine % machine_count + 1) }

pub fn service(switch: Switch) { @job.change(it => it.service(switch)) }

pub fn undo_service(switch: Switch) {
  @job.change(it => it.undo_service(switch))
  @selected = switch
}

// What a file is loaded as.
pub type Role = first | retest

// Returns false if it's a retest, and there's no log for it to be a retest of.
pub fn load_log(role: Role, name: Str, log: EventLog) -> Bool {
  file = LogFile { name, text: write_log(log.events) }
  change_bench(() => match role {
    :first => {
      @own.change(it => it.load_first(file))
      @first_logs_loaded += 1
      true
    }
    :retest => @own.change(it => it.load_retest(file))
  })
}

pub fn show(chosen: Source) { change_bench(() => @own.change(it => it.show(chosen))) }

pub fn remove_logs() {
  show(:machine)
  @own.set(Logs())
}
