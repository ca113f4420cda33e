// A real machine's log, as the serves, drains, pauses and closures that it lists.
import ./recording { Ball, Closure, Recording, Stretch, Time }
import ./switches { Switch }

pub const most_events = 50_000

pub type What = serve | drain | pause | resume | closure(Switch)

pub data Event { at: Time, what: What }

// Why an event can't come next.
pub type Misfit = too_many | backwards | no_ball | already_paused | not_paused

pub spec fn times_of(events: [Event], what: What) -> [Time] {
  events.filter(event => event.what == what).map(event => event.at)
}

// Whether a line that came after these would be in a pause.
pub spec fn is_paused(events: [Event]) -> Bool {
  times_of(events, :resume).size < times_of(events, :pause).size
}

pub spec fn can_follow(earlier: [Event], event: Event) -> Bool {
  earlier.size < 50_000
    and (every other in earlier { other.at <= event.at })
    and (event.what != :drain or times_of(earlier, :drain).size < times_of(earlier, :serve).size)
    and (event.what != :pause or not is_paused(earlier))
    and (event.what != :resume or is_paused(earlier))
}

// Each closure that's listed, with the number of pauses and resumes on the lines before it.
pub spec fn closures_of(events: [Event]) -> [Closure] {
  require events.size <= most_events

  last = events.last() else return []
  earlier = events[..events.size - 1]
  :closure(switch) = last.what else return closures_of(earlier)
  spell = earlier.count(event => event.what is :pause | :resume)
  closures_of(earlier) + [Closure { at: last.at, switch, spell }]
}

pub type EventLog {
  pub readonly events: List<Event> = [],
  serves: List<Time> = [],
  drains: List<Time> = [],
  pauses: List<Time> = [],
  resumes: List<Time> = [],
}
  claim @events.size <= most_events
  claim every i, event in @events { can_follow(@events[..i], event) }
  claim every j in 0..@events.size {
    every i in 0..j { @events[i].at <= @events[j].at }
  }
  claim @serves == times_of(@events, :serve) and @drains == times_of(@events, :drain)
  claim @drains.size <= @serves.size and every i, drained in @drains { @serves[i] <= drained }
  claim @pauses == times_of(@events, :pause) and @resumes == times_of(@events, :resume)
  claim @resumes.size <= @pauses.size <= @resumes.size + 1

pub fn EventLog.new() -> EventLog { EventLog {} }

// The time of the last line.
pub fn EventLog.end(self) -> Time { @events.last()?.at else 0 }

pub fn EventLog.add(edit self, event: Event) {
  claim succeeds == can_follow(old @events, event)
  claim @events == if succeeds { old @events + [event] } else { old @events }

  if @events.size == most_events { fail Misfit.too_many }
  if event.at < @end() { fail Misfit.backwards }
  match event.what {
    :serve => @serves.push(event.at)
    :drain if @drains.size < @serves.size => @drains.push(event.at)
    :drain => fail Misfit.no_ball
    :pause if @resumes.size == @pauses.size => @pauses.push(event.at)
    :pause => fail Misfit.already_paused
    :resume if @resumes.size < @pauses.size => @resumes.push(event.at)
    :resume => fail Misfit.not_paused
    :closure(_) => {}
  }

  @events.push(event)
}

pub fn EventLog.closures(self) -> List<Closure> {
  spec listed = @events.filter(event => event.what is :closure(_))
  claim result.size == listed.size
  claim every i, it in result {
    listed[i].at == it.at and listed[i].what == :closure(it.switch)
  }

  claim result == closures_of(@events)

  var closures = List<Closure>(), spell = 0
  for done, event in @events {
    invariant spell == @events[..done].count(it => it.what is :pause | :resume)

    match event.what {
      :pause | :resume => spell += 1
      :closure(switch) => closures.push(Closure { at: event.at, switch, spell })
      :serve | :drain => {}
    }
  }

  closures
}

pub fn EventLog.recording(self) -> Recording {
  spec serves = times_of(@events, :serve)
  spec drains = times_of(@events, :drain)
  claim never panics
  claim result.closures == @closures() and result.end == @end()

  // Balls drain in the order that they were served, and the rest stay in play until the end.
  claim result.balls.size == serves.size
  claim every i, ball in result.balls {
    ball.served == serves[i] and ball.drained == if i < drains.size { drains[i] } else { @end() }
  }

  end = @end()
  balls =
    List.filled_by(@serves.size, i => Ball { served: @serves[i], drained: @drains.get(i) else end })

  Recording { closures: @closures(), balls, end }
}

pub fn EventLog.paused_stretches(self) -> List<Stretch> {
  spec pauses = times_of(@events, :pause)
  spec resumes = times_of(@events, :resume)
  claim result.size == pauses.size
  claim every i, it in result {
    it.from == pauses[i] and it.to == if i < resumes.size { resumes[i] } else { @end() }
  }

  end = @end()
  List.filled_by(@pauses.size, i => Stretch { from: @pauses[i], to: @resumes.get(i) else end })
}

// This is for an invented machine, which has no pauses.
// At one moment the serves come first and the drains last, so every drain has its ball. The events
// don't say which ball drained, but no verdict depends on that.
pub fn events_of(recording: Recording) -> List<Event> {
  serves = recording.balls.map(ball => Event { at: ball.served, what: :serve })
  closures = recording.closures.map(it => Event { at: it.at, what: :closure(it.switch) })
  drains = recording.balls.map(ball => Event { at: ball.drained, what: :drain })
  (serves + closures + drains).sorted_by(event => event.at)
}
