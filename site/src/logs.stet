// What the browser remembers of the restorer's own logs.
import json { Json }
import ./rules/events { EventLog }
import ./rules/log_file { read_log }

// A log is kept as its text, so that the largest still fits in the browser's storage.
pub data LogFile { name: Text, text: Text }

pub LogFile is Json

pub data LoadedLog { name: Text, log: EventLog }

// This is none only if something else has changed what was stored.
pub fn LogFile.load(self) -> LoadedLog? {
  log = read_log(@text) catch _ { return none }
  LoadedLog { name: @name, log }
}

// Where the log on the bench comes from.
pub type Source = machine | first | retest

pub Source is Json

pub type Logs {
  pub readonly first: LogFile? = none,
  pub readonly retest: LogFile? = none,
  pub readonly on_bench: Source = :machine,
}
  claim @retest is none or @first is not none

pub Logs is Json

pub fn Logs.new() -> Logs { Logs {} }

pub fn Logs.load_first(edit self, file: LogFile) {
  claim @first == file and @retest is none and @on_bench == :first

  self = Logs { first: file, on_bench: :first }
}

// Returns false if there's no first log, as when another tab has just removed it.
pub fn Logs.load_retest(edit self, file: LogFile) -> Bool {
  claim @first == old @first and result == (@first is not none)
  claim if result { @retest == file and @on_bench == :retest } else { identical(self, old self) }

  if @first is none { return false }
  @retest = file
  @on_bench = :retest
  true
}

pub fn Logs.show(edit self, source: Source) {
  claim @first == old @first and @retest == old @retest and @on_bench == source

  @on_bench = source
}

test "a retest isn't kept without a first log" {
  var kept = Logs()
  expect not kept.load_retest(LogFile { name: "B.csv", text: "ms,event\n0,11" })
  expect kept == Logs()
}
