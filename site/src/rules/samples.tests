// Helpers for writing recordings and logs by hand, and for generating them.
import ./findings { Findings, investigate }
import ./log_file { read_log }
import ./recording { Ball, Closure, Recording }
import ./sifting { Journal, Windows, sift }
import ./switches { Switch }

pub const one_ball = [(0, 10_000_000)]

// Each ball is given as the times when it was served and drained. The recording lasts 90 minutes.
pub fn recorded(closures: [(Int, Switch)], balls: [(Int, Int)]) -> Recording {
  Recording {
    closures: closures
      .map(((at, switch)) => Closure { at, switch })
      .sorted_by(closure => closure.at),
    balls: balls.map(((served, drained)) => Ball { served, drained }),
    end: 5_399_999,
  }
}

pub fn journal_of(closures: [(Int, Switch)], balls: [(Int, Int)]) -> Journal {
  sift(recorded(closures, balls), Windows {})
}

pub fn read_journal(file: Str, windows: Windows = Windows {}) -> Journal {
  sift(read_log(file).recording(), windows)
}

pub fn read_findings(file: Str, windows: Windows = Windows {}) -> Findings {
  investigate(read_journal(file, windows))
}

// With so few switches and gaps, a short log has misses, bounces and phantoms that run together.
const few_switches = [Switch.left_sling, :scoop, :popper, :left_ramp_exit]
const gaps = [0, 2, 8, 9, 10, 40, 41, 1000, 60_000, 120_000]

type Beat = (u8, u8)
type Beats = List<Beat> where it.size <= 30

// `stays` has the beats at which each extra ball is served and drained.
pub type Play { beats: Beats, stays: List<(u8, u8)>, bounce: u8, phantom: u8 }

// The first ball drains at the closure before the last.
pub fn Play.journal(self) -> Journal {
  var closures = List<(Int, Switch)>(), at = 0
  for (gap, switch) in @beats {
    at += gaps[Int(gap) % gaps.size]
    closures.push((at, few_switches[Int(switch) % few_switches.size]))
  }

  times = [0] + closures.map(closure => closure.0)
  var balls: List<(Int, Int)> = [(0, times[max(0, times.size - 2)])]
  for (one, other) in @stays[..min(2, @stays.size)] {
    (a, b) = (times[Int(one) % times.size], times[Int(other) % times.size])
    balls.push((min(a, b), max(a, b)))
  }

  sift(recorded(closures, balls), Windows {
    bounce: (Int(@bounce) + 40) % 81,
    phantom: (Int(@phantom) + 8) % 21,
  })
}

// A log of just these lines, which are given with spaces between them.
pub fn log_of(lines: Str) -> Text { "ms,event\n{lines.words().list().join("\n")}\n" }

// Adds lines at their times, after any that the file has at the same time. They're given with
// spaces or line ends between them.
pub fn with_lines(file: Str, lines: Str) -> Text {
  all = file.lines()[1..] + lines.words().list()
  in_order = all.sorted_by(line => line.cut(',').0.to_int() else panic("a line has a time"))
  log_of(in_order.join(" "))
}

pub fn without_line(file: Str, line: Str) -> Text {
  require file.lines().has(line)

  file.replace("\n{line}\n", "\n")
}

// The lines for `count` closures of one switch.
pub fn run_of(number: Int, start: Int, count: Int, apart: Int) -> Text {
  List.filled_by(count, i => "{start + i * apart},{number}\n").join("")
}

// One ball, during which 34 fires with 23, 42 misses and 14 bounces, once each.
pub const three_symptoms_log = """
  ms,event
  0,serve
  0,11
  1500,17
  2000,31
  2300,23
  2304,34
  3000,41
  4000,43
  4500,14
  4520,14
  6000,13
  6500,12
  6500,drain

  """

// The lines of a trip over the left ramp. On a bad trip, the ramp's top stays silent.
pub fn trip_at(start: Int, is_bad: Bool) -> Text {
  top = if is_bad { "" } else { "{start + 1000},42\n" }
  "{start},41\n{top}{start + 2000},43\n{start + 3000},14\n"
}

// A log with a trip each minute, unless they're some other time apart.
pub fn trips(count: Int, is_bad: fn(Int) -> Bool, apart: Int = 60_000) -> Text {
  var file = "ms,event\n0,serve\n"
  for trip in 0..count { file.add(trip_at(trip * apart, is_bad(trip))) }
  file
}

pub fn good_trips(count: Int) -> Text { trips(count, _ => false) }

// Of ten trips, the first five are bad.
pub fn half_bad_log() -> Text { trips(10, trip => trip < 5) }

// Of 60 trips, every other one from minute 41 is bad.
pub fn bad_when_warm_log() -> Text { trips(60, trip => trip >= 41 and trip % 2 == 1) }

// Ten good trips. In the first `count` of them, 42 closes again after `gap`.
pub fn repeating_trips(count: Int, gap: Int) -> Text {
  with_lines(good_trips(10), run_of(42, 1000 + gap, count, 60_000))
}

// A log in which the same closures come once a minute. Each has its time within the minute.
pub fn each_minute(minutes: Int, closures: [(Int, Int)]) -> Text {
  var file = "ms,event\n0,serve\n"
  for minute in 0..minutes {
    for (at, number) in closures { file.add("{minute * 60_000 + at},{number}\n") }
  }

  file
}

// For ten minutes, 34 closes twice each minute, 20 ms apart.
pub fn bouncing_log() -> Text { each_minute(10, [(0, 34), (20, 34)]) }
