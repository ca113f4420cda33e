// What the browser remembers of the restorer's own logs.
import json { Json }
import ./rules/events { EventLog }
import ./rules/log_file { read_log }

// A log is kept as its text, so that the largest still fits in the browser's storage.
pub data LogFile { name: Text, text: Text }

pub LogFile is Json

pub data LoadedLog { name: Text, log: EventLog }

// This is none only if something else has changed what was stored.
pub fn LogFile.load(self) -> LoadedLog? {
  log = read_log(@text) catch _ { return none }
  LoadedLog { name: @name, log }
}

// Where the log on the bench comes from.
pub type Source = machine | first

pub Source is Json

pub type Logs { pub readonly first: LogFile? = none, pub readonly on_bench: Source = :machine }

pub Logs is Json

pub fn Logs.new() -> Logs { Logs {} }

pub fn Logs.load_first(edit self, file: LogFile) {
  claim @first == file and @on_bench == :first

  @first = file
  @on_bench = :first
}

pub fn Logs.show(edit self, source: Source) {
  claim @first == old @first and @on_bench == source

  @on_bench = source
}
