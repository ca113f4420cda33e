// Follows two logs that differ only in their presses, from their lines to their suspects.
part of pauses

spec fn played(closures: [Closure]) -> [Closure] { closures.filter(it => not it.is_by_hand()) }

spec fn as_closure(entry: Entry) -> Closure {
  Closure { at: entry.at, switch: entry.switch, spell: entry.spell }
}

spec fn turns(events: [Event]) -> Int { events.count(event => event.what is :pause | :resume) }

spec fn is_orderly(events: [Event]) -> Bool {
  events.size <= most_events and every i, event in events { can_follow(events[..i], event) }
}

proof fn odd_spells_are_pauses(events: [Event]) {
  require is_orderly(events)
  claim turns(events) == times_of(events, :pause).size + times_of(events, :resume).size
  claim times_of(events, :pause).size == times_of(events, :resume).size + Int(is_paused(events))

  if not events.is_empty() { odd_spells_are_pauses(events[..events.size - 1]) }
}

proof fn only_presses_go(events: [Event]) {
  claim without_presses(events).size <= events.size
  claim turns(without_presses(events)) == turns(events)
  claim times_of(without_presses(events), :serve) == times_of(events, :serve)
  claim times_of(without_presses(events), :drain) == times_of(events, :drain)

  if not events.is_empty() { only_presses_go(events[..events.size - 1]) }
}

proof fn the_play_is_left(events: [Event]) {
  require is_orderly(events), without_presses(events).size <= most_events
  claim closures_of(without_presses(events)) == played(closures_of(events))

  if events.is_empty() { return }
  earlier = events[..events.size - 1]
  only_presses_go(earlier)
  odd_spells_are_pauses(earlier)
  the_play_is_left(earlier)
}

proof fn presses_are_struck_out(log: EventLog) {
  spec left = without_presses(log.events)
  claim left.size <= most_events and closures_of(left) == played(log.closures())
  claim times_of(left, :serve) == times_of(log.events, :serve)
  claim times_of(left, :drain) == times_of(log.events, :drain)

  only_presses_go(log.events)
  the_play_is_left(log.events)
}

proof fn filters_agree(raw: [Entry], closures: [Closure]) {
  require raw.size == closures.size
  require every i, it in raw {
    closures[i] == as_closure(it) and (it.verdict == :by_hand) == closures[i].is_by_hand()
  }

  claim raw.filter(it => it.verdict != :by_hand).map(as_closure) == played(closures)

  if not raw.is_empty() { filters_agree(raw[..raw.size - 1], closures[..raw.size - 1]) }
}

proof fn entries_are_the_play(recording: Recording, windows: Windows) {
  claim sift(recording, windows).entries.map(as_closure) == played(recording.closures)

  filters_agree(sift(recording, windows).raw, recording.closures)
}

proof fn balls_agree(one: [Ball], other: [Ball], from: Int, to: Int) {
  require are_alike_until(one, other, to)
  claim has_one_ball(one, from, to) == has_one_ball(other, from, to)
  claim balls_in_play(one, to) == balls_in_play(other, to)

  prove every only in 0..one.size {
    every at in from..=to { is_alone(one, only, at) == is_alone(other, only, at) }
  }
}

// Each closure has just one verdict that's allowed, given those before it.
proof fn verdicts_agree(one: Journal, other: Journal, end: Int) {
  require one.windows == other.windows, 0 <= end <= one.entries.size == other.entries.size
  require every i, it in one.entries {
    as_closure(it) == as_closure(other.entries[i])
      and are_alike_until(one.balls, other.balls, it.at)
  }

  claim one.entries[..end] == other.entries[..end]
  decreases end

  if end == 0 { return }
  i = end - 1
  verdicts_agree(one, other, i)
  if i > 0 {
    balls_agree(one.balls, other.balls, one.entries[i - 1].at, one.entries[i].at)
  }

  prove is_judged(one.entries[..i], one.entries[i], one.balls, one.windows)
  prove is_judged(one.entries[..i], other.entries[i], other.balls, one.windows)
  prove one.entries[i] == other.entries[i]
}
