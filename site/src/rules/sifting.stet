// Sorts the raw closures into accepted hits and those that are set aside.
import ./census { Census }
import ./recording { Ball, Closure, Recording, Time, has_one_ball }
import ./switches { Switch }

pub table Verdict | label: Str {
  accepted        | "Accepted"
  bounce          | "Bounce"
  phantom         | "Phantom"
  unclear         | "Unclear"
  by_hand         | "By hand"
}

// A ball can't come back to a switch within `bounce` milliseconds, or get to another one within
// `phantom` milliseconds.
pub data Windows { bounce: Int = 40, phantom: Int = 8 }

// The windows can be set from nothing up to these.
pub const widest_windows = Windows { bounce: 80, phantom: 20 }

// Whether either window is narrower than it began.
pub fn Windows.is_narrowed(self) -> Bool {
  usual = Windows {}
  @bounce < usual.bounce or @phantom < usual.phantom
}

pub data Entry { at: Int, switch: Switch, verdict: Verdict, spell: Int = 0 } where at >= 0

// Whether the same switch closed no more than `window` before.
pub spec fn follows_itself(earlier: [Entry], switch: Switch, at: Int, window: Int) -> Bool {
  any other in earlier { other.switch == switch and at - other.at <= window }
}

// Whether another switch did.
pub spec fn follows_another(earlier: [Entry], switch: Switch, at: Int, window: Int) -> Bool {
  any other in earlier { other.switch != switch and at - other.at <= window }
}

// Whether the closure just before was the one ball's accepted hit on another switch.
pub spec fn is_ball_elsewhere(earlier: [Entry], switch: Switch, at: Int, balls: [Ball]) -> Bool {
  previous = earlier.last() else return false
  previous.verdict == :accepted
    and previous.switch != switch
    and has_one_ball(balls, previous.at, at)
}

pub spec fn is_judged(earlier: [Entry], entry: Entry, balls: [Ball], windows: Windows) -> Bool {
  is_repeat = follows_itself(earlier, entry.switch, entry.at, windows.bounce)
  is_coincidence = follows_another(earlier, entry.switch, entry.at, windows.phantom)
  is_elsewhere = is_ball_elsewhere(earlier, entry.switch, entry.at, balls)
  match entry.verdict {
    :accepted => not is_repeat and not is_coincidence
    :bounce => is_repeat
    :phantom => not is_repeat and is_coincidence and is_elsewhere
    :unclear => not is_repeat and is_coincidence and not is_elsewhere
    :by_hand => false
  }
}

pub spec fn is_in_time_order(entries: [Entry]) -> Bool {
  every later in 0..entries.size {
    every earlier in 0..later { entries[earlier].at <= entries[later].at }
  }
}

// Only `sift` makes a journal, so no other module can change its verdicts or its balls.
// `played_and_pressed` has every raw closure. `played` leaves out the presses, which are the
// closures by hand, and all the evidence comes from that.
pub type Journal {
  pub readonly played_and_pressed: List<Entry>,
  pub readonly played: List<Entry>,
  pub readonly balls: List<Ball>,
  pub readonly census: Census,
  pub readonly end: Time,
  pub readonly windows: Windows,
}
  claim @census.balls == @balls
  claim is_in_time_order(@played)
  claim every entry in @played { entry.at <= @end }
  claim every entry in @played_and_pressed { entry.at <= @end }
  claim @played == @played_and_pressed.filter(entry => entry.verdict != :by_hand)
  // Each closure has the one verdict that the windows and the balls allow.
  claim every i, entry in @played { is_judged(@played[..i], entry, @balls, @windows) }

// The switches that closed no more than `window` before are at the end of `earlier`.
fn any_recent(earlier: [Entry], at: Int, window: Int, matches: fn(Switch) -> Bool) -> Bool {
  proved require is_in_time_order(earlier)
  claim result == any other in earlier { matches(other.switch) and at - other.at <= window }

  for other in reverse earlier {
    if at - other.at > window { return false }
    if matches(other.switch) { return true }
  }

  false
}

fn judge(earlier: [Entry], closure: Closure, census: Census, windows: Windows) -> Verdict {
  proved require is_in_time_order(earlier)
  claim is_judged(
    earlier,
    Entry { at: closure.at, switch: closure.switch, verdict: result },
    census.balls,
    windows,
  )

  previous = earlier.last() else return :accepted
  if any_recent(earlier, closure.at, windows.bounce, it => it == closure.switch) { return :bounce }
  if not any_recent(earlier, closure.at, windows.phantom, it => it != closure.switch) {
    return :accepted
  }

  // A closure is only a phantom if the one ball in play is known to have been somewhere else.
  is_elsewhere = previous.verdict == :accepted
    and previous.switch != closure.switch
    and census.is_single_ball(previous.at, closure.at)
  if is_elsewhere { :phantom } else { :unclear }
}

pub fn sift(recording: Recording, windows: Windows) -> Journal {
  claim never panics
  claim terminates

  // Each raw closure gets one entry, so none is lost, changed or made up.
  claim result.played_and_pressed.size == recording.closures.size
  claim every i, entry in result.played_and_pressed {
    recording.closures[i] == Closure { at: entry.at, switch: entry.switch, spell: entry.spell }
  }

  claim every i, entry in result.played_and_pressed {
    (entry.verdict == :by_hand) == recording.closures[i].is_by_hand()
  }

  claim result.balls == recording.balls
    and result.end == recording.end
    and result.windows == windows

  census = Census(recording.balls)
  var played_and_pressed = List<Entry>(), played = List<Entry>()
  for done, closure in recording.closures {
    invariant every it in played {
      every later in recording.closures[done..] { it.at <= later.at }
    }

    verdict = if closure.is_by_hand() {
      Verdict.by_hand
    } else {
      judge(played, closure, census, windows)
    }

    entry = Entry { at: closure.at, switch: closure.switch, verdict, spell: closure.spell }
    played_and_pressed.push(entry)
    if verdict != :by_hand { played.push(entry) }
  }

  Journal {
    played_and_pressed,
    played,
    balls: recording.balls,
    census,
    end: recording.end,
    windows,
  }
}

// `played` leaves out the presses and nothing else, so the sizes tell without a search.
pub fn Journal.has_presses(self) -> Bool {
  claim result == any it in @played_and_pressed { it.verdict == :by_hand }

  @played.size < @played_and_pressed.size
}

// A ball can get round a dead target, so this is the only way that one shows.
pub fn Journal.never_closed(self) -> List<Switch> {
  claim every switch: Switch {
    result.has(switch)
      == every it in @played_and_pressed { it.switch != switch or it.verdict == :by_hand }
  }

  Switch.all.filter(switch => @played.all(entry => entry.switch != switch))
}

// A target can answer a finger and not a ball, so these are still among those that never closed.
pub fn Journal.only_by_hand(self) -> List<Switch> {
  claim every switch: Switch {
    result.has(switch)
      == ((any it in @played_and_pressed { it.switch == switch })
        and every it in @played_and_pressed { it.switch != switch or it.verdict == :by_hand })
  }

  @never_closed().filter(switch => @played_and_pressed.any(entry => entry.switch == switch))
}

// The recorded path never has a ball in two places at once, or back on a switch too soon.
pub proof fn hits_are_apart(journal: Journal, earlier: Size, later: Size) {
  require earlier < later < journal.played.size, journal.played[later].verdict == :accepted

  spec gap = journal.played[later].at - journal.played[earlier].at
  spec is_same = journal.played[later].switch == journal.played[earlier].switch
  claim if is_same { gap > journal.windows.bounce } else { gap > journal.windows.phantom }
}

// No hit is lost to the path unless something closed just before it.
pub proof fn quiet_closures_are_accepted(journal: Journal, i: Size) {
  require i < journal.played.size

  spec window = max(journal.windows.bounce, journal.windows.phantom)
  claim if i == 0 or journal.played[i].at - journal.played[i - 1].at > window {
    journal.played[i].verdict == :accepted
  }
}

pub type Tally {
  pub readonly raw: Int,
  pub readonly accepted: Int,
  pub readonly set_aside: Int,
  pub readonly bounces: Int,
  pub readonly phantoms: Int,
  pub readonly unclear: Int,
  pub readonly by_hand: Int,
}
  claim @raw == @accepted + @set_aside
  claim @set_aside == @bounces + @phantoms + @unclear + @by_hand

// Each figure is counted for itself, and none is worked out from the others.
pub fn Tally.new(entries: [Entry]) -> Tally {
  claim result.raw == entries.size
  claim result.accepted == entries.count(entry => entry.verdict == :accepted)
  claim result.bounces == entries.count(entry => entry.verdict == :bounce)
  claim result.phantoms == entries.count(entry => entry.verdict == :phantom)
  claim result.by_hand == entries.count(entry => entry.verdict == :by_hand)

  Tally {
    raw: entries.size,
    accepted: entries.count(entry => entry.verdict == :accepted),
    set_aside: entries.count(entry => entry.verdict != :accepted),
    bounces: entries.count(entry => entry.verdict == :bounce),
    phantoms: entries.count(entry => entry.verdict == :phantom),
    unclear: entries.count(entry => entry.verdict == :unclear),
    by_hand: entries.count(entry => entry.verdict == :by_hand),
  }
}
