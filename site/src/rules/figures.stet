// The numbers behind the charts of one switch.
import ./census { Census }
import ./findings { Findings }
import ./marks { Mark, mark_of }
import ./misses { Miss }
import ./recording { Ball, Stretch, Time, minute }
import ./sifting { Entry, Verdict }
import ./switches { Switch }

const minute_columns = 18
const column_step = 5

// For a recording that ends at `end`, the smallest multiple of 5 with which the chart takes it in.
pub fn minutes_per_column(end: Time) -> Int {
  claim result % 5 == 0 and 18 * (result - 5) * minute <= end < 18 * result * minute

  column_step * (end / (minute_columns * column_step * minute) + 1)
}

pub fn minutes_charted(end: Time) -> Int { minute_columns * minutes_per_column(end) }

// The shortest gap in each column of the chart of gaps. The last column has no upper limit.
pub const gap_edges = [
  0, 10, 20, 50, 100, 200, 500, 1000, 2000, 5000, 10_000, 20_000, 60_000, 120_000,
]

// A switch, and the part of the session to look at. That ends just before `to_minute` begins.
pub data Focus { switch: Switch, from_minute: Int, to_minute: Int }

pub fn Focus.has(self, switch: Switch, at: Int) -> Bool {
  switch == @switch and @from_minute * minute <= at < @to_minute * minute
}

// With the range at its widest, a switch's figures and log leave out none of its closures.
pub proof fn whole_session_has_every_closure(findings: Findings, switch: Switch) {
  spec widest = Focus { switch, from_minute: 0, to_minute: minutes_charted(findings.journal.end) }
  claim every entry in findings.journal.played_and_pressed {
    widest.has(entry.switch, entry.at) == (entry.switch == switch)
  }
}

// A bar of a chart has a mark for each thing that it counts.
pub data Bar { marks: List<Mark> = [] }

pub fn Bar.total(self) -> Int { @marks.size }

pub spec fn Bar.count(self, mark: Mark) -> Int { @marks.count(other => other == mark) }

pub fn Bar.parts(self) -> List<(Mark, Int)> {
  claim every part in result { part.1 == @count(part.0) }
  claim every mark: Mark { @count(mark) == 0 or result.has((mark, @count(mark))) }
  claim result.all_distinct(part => part.0)

  Mark.all.map(mark => (mark, Int(@marks.count(other => other == mark)))).filter(part => part.1 > 0)
}

pub type Side = before | after

pub data Neighbor { key switch: Switch, bar: Bar }

// Whether the miss is in focus, and the hit on that side of it was on `neighbor`.
pub spec fn is_beside(
  findings: Findings,
  miss: Miss,
  focus: Focus,
  side: Side,
  neighbor: Switch,
) -> Bool {
  from = findings.journal.played.get(miss.hop.from) else return false
  to = findings.journal.played.get(miss.hop.to) else return false
  miss.switch == focus.switch
    and focus.from_minute <= from.at / minute < focus.to_minute
    and neighbor == match side {
      :before => from.switch
      :after => to.switch
    }
}

// What fired on one side of the switch's hits and misses, and what it fired with, commonest first.
// Only single-ball play counts, since in multiball the next closure may be another ball's.
pub fn neighbors(findings: Findings, focus: Focus, side: Side) -> List<Neighbor> {
  // The bars have each of the switch's misses in those minutes once, and no other miss.
  claim result.all_distinct(it => it.switch)
  claim every it in result {
    it.bar.count(:miss)
      == findings.misses.count(miss => is_beside(findings, miss, focus, side, it.switch))
  }

  claim every miss in findings.misses {
    every switch: Switch {
      if is_beside(findings, miss, focus, side, switch) {
        any it in result { it.switch == switch }
      }
    }
  }

  entries = findings.journal.played
  var bars = Map<Switch, Bar>()
  for (earlier, later, mark) in linked_entries(findings) {
    invariant every _, bar in bars { bar.count(:miss) == 0 }

    (own, other) = if side == :before { (later, earlier) } else { (earlier, later) }
    if focus.has(entries[own].switch, entries[own].at) {
      bars.get_or_insert(entries[other].switch, Bar {}).marks.push(mark)
    }
  }

  for done, miss in findings.misses {
    invariant every switch: Switch {
      (if bars.get(switch) is some(bar) { bar.count(:miss) } else { 0 })
        == findings.misses[..done].count(it => is_beside(findings, it, focus, side, switch))
    }

    other = if side == :before { miss.hop.from } else { miss.hop.to }
    if focus.has(miss.switch, findings.time_of(miss)) {
      bars.get_or_insert(entries[other].switch, Bar {}).marks.push(:miss)
    }
  }

  bars
    .map((switch, bar) => Neighbor { switch, bar })
    .sorted_by(it => (-it.bar.total(), it.switch.number))
}

// Each hop, and each phantom after the closure that it came with.
fn linked_entries(findings: Findings) -> List<(Int, Int, Mark)> {
  claim every link in result { link.2 != :miss }

  var links = findings.hops.map(hop => (hop.from, hop.to, Mark.accepted))
  for i, entry in findings.journal.played {
    if entry.verdict == :phantom { links.push((i - 1, i, :phantom)) }
  }

  links
}

// The switch's closures, by how long it was since its last one.
pub fn gaps(entries: [Entry], focus: Focus) -> List<Bar> {
  claim every bar in result { bar.count(:miss) == 0 }

  var bars = List.filled(gap_edges.size, Bar {})
  own = entries.filter(entry => entry.switch == focus.switch)
  for i, entry in own {
    if i == 0 or not focus.has(entry.switch, entry.at) { continue }
    column = gap_edges.count(edge => edge <= entry.at - own[i - 1].at) - 1
    bars[column].marks.push(mark_of(entry.verdict))
  }

  bars
}

pub spec fn is_in_column(at: Int, column: Int, minutes: Int) -> Bool {
  column * minutes * minute <= at < (column + 1) * minutes * minute
}

// The switch's closures and misses over the whole session.
pub fn by_minute(findings: Findings, switch: Switch) -> List<Bar> {
  spec minutes = minutes_per_column(findings.journal.end)
  claim never panics
  claim result.size == 18
  claim every column, bar in result {
    bar.count(:miss) == findings.misses.count(
      it => it.switch == switch
        and is_in_column(findings.journal.played[it.hop.from].at, column, minutes)
    )
  }

  claim every column, bar in result {
    every verdict: Verdict {
      bar.count(mark_of(verdict)) == findings.journal.played_and_pressed.count(
        it => it.switch == switch and it.verdict == verdict and is_in_column(it.at, column, minutes)
      )
    }
  }

  width = minutes_per_column(findings.journal.end) * minute
  var bars = List.filled(minute_columns, Bar {})
  for entry in findings.journal.played_and_pressed {
    if entry.switch == switch { bars[entry.at / width].marks.push(mark_of(entry.verdict)) }
  }

  for miss in findings.misses {
    if miss.switch == switch { bars[findings.time_of(miss) / width].marks.push(:miss) }
  }

  bars
}

pub fn multiball_stretches(balls: [Ball]) -> List<Stretch> {
  var stretches = List<Stretch>(), start: Int? = none
  census = Census(balls)
  changes = balls.map(ball => ball.served) + balls.map(ball => ball.drained + 1)
  for at in changes.sorted() {
    if census.in_play(at) > 1 {
      start = start else at
    } else if start.take() is some(from) {
      stretches.push(Stretch { from, to: at - 1 })
    }
  }

  stretches
}
