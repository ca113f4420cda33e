// Follows two logs that differ only in their presses, from their lines to their suspects.
part of pause_theorems

spec fn played(closures: [Closure]) -> [Closure] { closures.filter(it => not it.is_by_hand()) }

spec fn as_closure(entry: Entry) -> Closure {
  Closure { at: entry.at, switch: entry.switch, spell: entry.spell }
}

spec fn turns(events: [Event]) -> Int { events.count(event => event.what is :pause | :resume) }

spec fn is_orderly(events: [Event]) -> Bool {
  events.size <= most_events and every i, event in events { can_follow(events[..i], event) }
}

proof fn odd_spells_are_pauses(events: [Event]) {
  require is_orderly(events)
  claim turns(events) == times_of(events, :pause).size + times_of(events, :resume).size
  claim times_of(events, :pause).size == times_of(events, :resume).size + Int(is_paused(events))

  if not events.is_empty() { odd_spells_are_pauses(events[..events.size - 1]) }
}

proof fn spell_of_line(events: [Event], line: Int) {
  require events.size <= most_events, 0 <= line < events.size, events[line].what is :closure(_)

  spec place = events[..line].count(event => event.what is :closure(_))
  claim place < closures_of(events).size
    and closures_of(events)[place].spell == turns(events[..line])

  earlier = events[..events.size - 1]
  spells_never_go_down(earlier)
  if line < earlier.size { spell_of_line(earlier, line) }
}

proof fn spells_never_go_down(events: [Event]) {
  require events.size <= most_events

  spec closures = closures_of(events)
  claim closures.size == events.count(event => event.what is :closure(_))
  claim every j, later in closures {
    later.spell <= turns(events) and every i in 0..j { closures[i].spell <= later.spell }
  }

  if not events.is_empty() { spells_never_go_down(events[..events.size - 1]) }
}

proof fn only_presses_go(events: [Event]) {
  claim without_presses(events).size <= events.size
  claim turns(without_presses(events)) == turns(events)
  claim times_of(without_presses(events), :serve) == times_of(events, :serve)
  claim times_of(without_presses(events), :drain) == times_of(events, :drain)

  if not events.is_empty() { only_presses_go(events[..events.size - 1]) }
}

proof fn the_play_is_left(events: [Event]) {
  require is_orderly(events), without_presses(events).size <= most_events
  claim closures_of(without_presses(events)) == played(closures_of(events))

  if events.is_empty() { return }
  earlier = events[..events.size - 1]
  only_presses_go(earlier)
  odd_spells_are_pauses(earlier)
  the_play_is_left(earlier)
}

proof fn presses_are_struck_out(log: EventLog) {
  spec left = without_presses(log.events)
  claim left.size <= most_events and closures_of(left) == played(log.closures())
  claim times_of(left, :serve) == times_of(log.events, :serve)
  claim times_of(left, :drain) == times_of(log.events, :drain)

  only_presses_go(log.events)
  the_play_is_left(log.events)
}

proof fn filters_agree(raw: [Entry], closures: [Closure]) {
  require raw.size == closures.size
  require every i, it in raw {
    closures[i] == as_closure(it) and (it.verdict == :by_hand) == closures[i].is_by_hand()
  }

  claim raw.filter(it => it.verdict != :by_hand).map(as_closure) == played(closures)

  if not raw.is_empty() { filters_agree(raw[..raw.size - 1], closures[..raw.size - 1]) }
}

proof fn entries_are_the_play(recording: Recording, windows: Windows) {
  claim sift(recording, windows).played.map(as_closure) == played(recording.closures)

  filters_agree(sift(recording, windows).played_and_pressed, recording.closures)
}

proof fn balls_agree(one: [Ball], other: [Ball], from: Int, to: Int) {
  require are_alike_until(one, other, to)
  claim has_one_ball(one, from, to) == has_one_ball(other, from, to)
  claim balls_in_play(one, to) == balls_in_play(other, to)
}

// Each closure has just one verdict that's allowed, given those before it.
proof fn verdicts_agree(one: Journal, other: Journal, end: Int) {
  require one.windows == other.windows, 0 <= end <= one.played.size == other.played.size
  require every i, it in one.played {
    as_closure(it) == as_closure(other.played[i]) and are_alike_until(one.balls, other.balls, it.at)
  }

  claim one.played[..end] == other.played[..end]
  decreases end

  if end == 0 { return }
  i = end - 1
  verdicts_agree(one, other, i)
  if i > 0 {
    balls_agree(one.balls, other.balls, one.played[i - 1].at, one.played[i].at)
  }
}

proof fn misses_agree(one: Journal, other: Journal, miss: Miss) {
  require is_same_play(one, other)
  claim is_miss(one, miss) == is_miss(other, miss)

  if 0 <= miss.hop.from < miss.hop.to < one.played.size {
    balls_agree(one.balls, other.balls, one.played[miss.hop.from].at, one.played[miss.hop.to].at)
  }
}

proof fn hits_agree(one: Journal, other: Journal) {
  require is_same_play(one, other)
  claim every it in one.played {
    balls_in_play(one.balls, it.at) == balls_in_play(other.balls, it.at)
  }
}

proof fn chances_agree(one: Journal, other: Journal, charge: Charge, sightings: Int) {
  require is_same_play(one, other)
  claim chances_of(one, charge, sightings) == chances_of(other, charge, sightings)

  hits_agree(one, other)
}

proof fn slow_repeats_agree(one: Journal, other: Journal, switch: Switch) {
  require is_same_play(one, other)
  claim slow_repeats_of(one, switch) == slow_repeats_of(other, switch)

  hits_agree(one, other)
  count_same(
    range_list(0, one.played.size),
    i => is_slow_repeat(one, switch, i),
    i => is_slow_repeat(other, switch, i),
  )
}

proof fn lone_hits_agree(one: Journal, other: Journal) {
  require is_same_play(one, other)
  claim too_few_lone_hits(one) == too_few_lone_hits(other)

  hits_agree(one, other)
}

spec fn is_listed(findings: Findings, charge: Charge, sighting: Sighting) -> Bool {
  any it in findings.suspects { it.charge == charge and it.sightings.has(sighting) }
}

proof fn is_covered_by(one: Findings, other: Findings, charge: Charge, sighting: Sighting) {
  require is_same_play(one.journal, other.journal), is_listed(one, charge, sighting)
  claim is_covered(other, charge, sighting)

  hop = Hop { from: sighting.first, to: sighting.last }
  misses_agree(one.journal, other.journal, Miss { switch: charge.switch, hop })
  what_shows_is_covered(other, charge, sighting)
}

proof fn sightings_agree(one: Findings, other: Findings, charge: Charge, sighting: Sighting) {
  require is_same_play(one.journal, other.journal), is_listed(one, charge, sighting)
  claim is_listed(other, charge, sighting)

  is_covered_by(one, other, charge, sighting)
  prove every suspect in other.suspects {
    every it in suspect.sightings {
      if suspect.charge == charge and it.first == sighting.first { it.last <= sighting.last }
    }
  } by {
    is_covered_by(other, one, charge, it)
  }
}

spec fn are_ascending(sightings: [Sighting]) -> Bool {
  every j in 0..sightings.size {
    every i in 0..j { sightings[i].first < sightings[j].first }
  }
}

proof fn same_members(one: [Sighting], other: [Sighting]) {
  require are_ascending(one), are_ascending(other)
  require every it in one { other.has(it) }
  require every it in other { one.has(it) }
  claim one == other

  if one.is_empty() or other.is_empty() { return }
  same_members(one[..one.size - 1], other[..other.size - 1])
}

proof fn twins_agree(one: Findings, other: Findings, a: Suspect, b: Suspect) {
  require is_same_play(one.journal, other.journal)
  require one.suspects.has(a), other.suspects.has(b), a.charge == b.charge
  claim a == b

  prove every it in a.sightings { b.sightings.has(it) } by {
    sightings_agree(one, other, a.charge, it)
  }

  prove every it in b.sightings { a.sightings.has(it) } by {
    sightings_agree(other, one, a.charge, it)
  }

  same_members(a.sightings, b.sightings)
  chances_agree(one.journal, other.journal, a.charge, a.sightings.size)
}

proof fn suspects_agree(one: Findings, other: Findings) {
  require is_same_play(one.journal, other.journal)
  claim are_among(one, other)

  prove every suspect in one.suspects { other.suspects.has(suspect) } by {
    sightings_agree(one, other, suspect.charge, suspect.sightings[0])
    if other.suspects.first_where(it => it.charge == suspect.charge) is some(twin) {
      twins_agree(one, other, suspect, twin)
    }
  }
}

proof fn causes_agree(one: Journal, other: Journal, suspect: Suspect) {
  require is_same_play(one, other)
  claim if likely_cause(one, suspect) returns a and likely_cause(other, suspect) returns b {
    a == b
  }

  hits_agree(one, other)
  switch = suspect.charge.switch
  filter_same(
    one.played,
    it => is_lone_ball_hit(one, it, switch),
    it => is_lone_ball_hit(other, it, switch),
  )
}

proof fn shares_agree(one: Findings, other: Findings, charge: Charge, a: Share, b: Share) {
  require is_same_play(one.journal, other.journal), are_among(one, other), are_among(other, one)
  require is_share(one, charge, a), is_share(other, charge, b)
  claim a == b

  chances_agree(one.journal, other.journal, charge, a.sightings)
}

proof fn clean_chances_agree(one: Findings, other: Findings, charge: Charge, warm: Int) {
  require is_same_play(one.journal, other.journal), are_among(one, other), are_among(other, one)
  claim clean_chances(one, charge, warm) == clean_chances(other, charge, warm)

  hits_agree(one.journal, other.journal)
}

proof fn rows_agree(
  a: Findings,
  b: Findings,
  c: Findings,
  d: Findings,
  one: Comparison,
  other: Comparison,
) {
  require is_same_play(a.journal, b.journal), are_among(a, b), are_among(b, a)
  require is_same_play(c.journal, d.journal), are_among(c, d), are_among(d, c)
  require is_fair(a, c, one), is_fair(b, d, other), one.charge == other.charge
  claim is_same_verdict(one, other)

  shares_agree(a, b, one.charge, one.first, other.first)
  shares_agree(c, d, one.charge, one.retest, other.retest)
  suspect = a.suspects.first_where(it => it.charge == one.charge) else return
  prove every it in a.suspects {
    if it.charge == one.charge { it == suspect }
  }

  prove every it in b.suspects {
    if it.charge == one.charge { it == suspect }
  }

  causes_agree(a.journal, b.journal, suspect)
  slow_repeats_agree(c.journal, d.journal, one.charge.switch)
  clean_chances_agree(c, d, one.charge, 0)
  if likely_cause(a.journal, suspect) returns cause
      and cause is :heat(minute) | :maybe_heat(minute) {
    clean_chances_agree(c, d, one.charge, minute * 60_000)
  }
}

proof fn comparisons_agree(a: Findings, b: Findings, c: Findings, d: Findings) {
  require is_same_play(a.journal, b.journal), is_same_play(c.journal, d.journal)
  require a.journal.windows == c.journal.windows
  claim if compare(a, c) returns rows and compare(b, d) returns others {
    every row in rows {
      any other in others { is_same_verdict(row, other) }
    }
  }

  suspects_agree(a, b)
  suspects_agree(b, a)
  suspects_agree(c, d)
  suspects_agree(d, c)
  if compare(a, c) returns rows and compare(b, d) returns others {
    prove every row in rows {
      any other in others { is_same_verdict(row, other) }
    } by {
      if others.first_where(it => it.charge == row.charge) is some(other) {
        rows_agree(a, b, c, d, row, other)
      }
    }
  }
}
