// Sorts the raw closures into accepted hits and those that are set aside.
import ./recording { Ball, Closure, Recording, is_single_ball }
import ./switches { Switch }

pub table Verdict | label: Str {
  accepted        | "Accepted"
  bounce          | "Bounce"
  phantom         | "Phantom"
  unclear         | "Unclear"
}

// A ball can't come back to a switch within `bounce` milliseconds, or get to another one within
// `phantom` milliseconds.
pub data Windows { bounce: Int = 40, phantom: Int = 8 }

pub data Entry { at: Int, switch: Switch, verdict: Verdict }

// Only `sift` makes a journal, so no other module can change its verdicts or its balls.
pub type Journal { pub readonly entries: List<Entry>, pub readonly balls: List<Ball> }
  claim every later in 0..@entries.size {
    every earlier in 0..later { @entries[earlier].at <= @entries[later].at }
  }

fn is_repeat(earlier: [Entry], closure: Closure, window: Int) -> Bool {
  for other in reverse earlier {
    if closure.at - other.at > window { return false }
    if other.switch == closure.switch { return true }
  }

  false
}

fn judge(earlier: [Entry], closure: Closure, balls: [Ball], windows: Windows) -> Verdict {
  previous = earlier.last() else return :accepted
  if is_repeat(earlier, closure, windows.bounce) { return :bounce }
  if previous.switch == closure.switch or closure.at - previous.at > windows.phantom {
    return :accepted
  }

  // A closure is only a phantom if the one ball in play is known to have been somewhere else.
  is_elsewhere = previous.verdict == :accepted and is_single_ball(balls, previous.at, closure.at)
  if is_elsewhere { :phantom } else { :unclear }
}

pub fn sift(recording: Recording, windows: Windows) -> Journal {
  // Each raw closure gets one entry, so none is lost, changed or made up.
  claim result.entries.size == recording.closures.size
  claim every i, entry in result.entries {
    recording.closures[i] == Closure { at: entry.at, switch: entry.switch }
  }

  claim result.balls == recording.balls

  var entries = List<Entry>()
  for closure in recording.closures {
    verdict = judge(entries, closure, recording.balls, windows)
    entries.push(Entry { at: closure.at, switch: closure.switch, verdict })
  }

  Journal { entries, balls: recording.balls }
}

pub type Tally {
  pub readonly raw: Int,
  pub readonly accepted: Int,
  pub readonly set_aside: Int,
  pub readonly bounces: Int,
  pub readonly phantoms: Int,
  pub readonly unclear: Int,
}
  claim @raw == @accepted + @set_aside
  claim @set_aside == @bounces + @phantoms + @unclear

// Each figure is counted for itself, and none is worked out from the others.
pub fn Tally.new(entries: [Entry]) -> Tally {
  claim result.raw == entries.size
  claim result.accepted == entries.count(entry => entry.verdict == :accepted)

  Tally {
    raw: entries.size,
    accepted: entries.count(entry => entry.verdict == :accepted),
    set_aside: entries.count(entry => entry.verdict != :accepted),
    bounces: entries.count(entry => entry.verdict == :bounce),
    phantoms: entries.count(entry => entry.verdict == :phantom),
    unclear: entries.count(entry => entry.verdict == :unclear),
  }
}
