// What's proved of pauses: nothing that's pressed in one changes what the detective finds. The code
// that reads pauses is in events.stet, and sifting.stet sets their closures aside.
import ./causes { likely_cause }
import ./chances { chances_of }
import ./clues { Charge, Sighting }
import ./cures { Share, clean_chances, is_share }
import ./events { Event, EventLog, can_follow, closures_of, is_paused, most_events, times_of }
import ./findings { Findings, investigate, is_covered, what_shows_is_covered }
import ./lone_hits { is_lone_ball_hit }
import ./misses { Hop, Miss, is_miss }
import ./recording { Ball, Closure, Recording, balls_in_play, has_one_ball }
import ./retests { Comparison, compare, is_fair }
import ./sifting { Entry, Journal, Windows, sift }
import ./suspects { Suspect }
import ./switches { Switch }
import ./warnings { as_repeater, is_slow_repeat, slow_repeats_of, too_few_lone_hits }

part proofs/pause_theorems

pub spec fn found_in(log: EventLog, windows: Windows) -> Findings {
  investigate(sift(log.recording(), windows))
}

// A closure is set aside as by hand just when its line is in a pause.
pub proof fn by_hand_is_in_a_pause(log: EventLog, windows: Windows, line: Size) {
  require line < log.events.size, log.events[line].what is :closure(_)

  spec earlier = log.events[..line]
  spec place = earlier.count(event => event.what is :closure(_))
  spec raw = sift(log.recording(), windows).played_and_pressed
  claim place < raw.size and (raw[place].verdict == :by_hand) == is_paused(earlier)

  spell_of_line(log.events, line)
  odd_spells_are_pauses(earlier)
}

// What closed in a pause may have been closed by the ball. So wherever a miss's two hits are among
// the raw closures, there's none by hand between them.
pub proof fn no_miss_spans_a_press(log: EventLog, windows: Windows, from: Size, to: Size) {
  spec findings = found_in(log, windows)
  spec (raw, entries) = (findings.journal.played_and_pressed, findings.journal.played)
  claim every miss in findings.misses {
    if to < raw.size
        and from < to
        and raw[from] == entries[miss.hop.from]
        and raw[to] == entries[miss.hop.to] {
      every i in from..to { raw[i].verdict != :by_hand }
    }
  }

  spells_never_go_down(log.events)
}

// The lines that are left once the closures in pauses have been struck out.
pub spec fn without_presses(events: [Event]) -> [Event] {
  last = events.last() else return []
  earlier = events[..events.size - 1]
  is_press = last.what is :closure(_) and is_paused(earlier)
  if is_press { without_presses(earlier) } else { without_presses(earlier) + [last] }
}

// The two agree on every closure that isn't by hand, and on the balls in play up to the last of
// those. They may differ after that, since a press can be a log's last line.
pub spec fn is_same_play(one: Journal, other: Journal) -> Bool {
  one.played == other.played
    and one.windows == other.windows
    and every it in one.played { are_alike_until(one.balls, other.balls, it.at) }
}

pub spec fn are_alike_until(one: [Ball], other: [Ball], end: Int) -> Bool {
  one.size == other.size and every i, ball in one {
    ball.served == other[i].served and min(ball.drained, end) == min(other[i].drained, end)
  }
}

pub proof fn presses_change_no_verdict(one: EventLog, other: EventLog, windows: Windows) {
  require without_presses(one.events) == without_presses(other.events)
  claim is_same_play(sift(one.recording(), windows), sift(other.recording(), windows))

  presses_are_struck_out(one)
  presses_are_struck_out(other)
  (a, b) = (one.recording(), other.recording())

  // The same closures are judged in both journals, and so they get the same verdicts.
  entries_are_the_play(a, windows)
  entries_are_the_play(b, windows)
  (first, second) = (sift(a, windows), sift(b, windows))
  verdicts_agree(first, second, first.played.size)
}

// Every suspect of the one is in the other, with the same sightings and the same chances.
pub spec fn are_among(one: Findings, other: Findings) -> Bool {
  every suspect in one.suspects { other.suspects.has(suspect) }
}

pub proof fn presses_change_no_suspect(one: EventLog, other: EventLog, windows: Windows) {
  require without_presses(one.events) == without_presses(other.events)

  spec (a, b) = (found_in(one, windows), found_in(other, windows))
  claim are_among(a, b) and are_among(b, a)

  presses_change_no_verdict(one, other, windows)

  // The argument is the same in each direction.
  suspects_agree(a, b)
  suspects_agree(b, a)
}

pub proof fn presses_change_no_warning(
  one: EventLog,
  other: EventLog,
  windows: Windows,
  switch: Switch,
) {
  require without_presses(one.events) == without_presses(other.events)

  spec (a, b) = (sift(one.recording(), windows), sift(other.recording(), windows))
  claim as_repeater(a, switch) == as_repeater(b, switch)
  claim too_few_lone_hits(a) == too_few_lone_hits(b)

  presses_change_no_verdict(one, other, windows)
  slow_repeats_agree(a, b, switch)
  lone_hits_agree(a, b)
}

pub spec fn is_same_verdict(one: Comparison, other: Comparison) -> Bool {
  one.charge == other.charge
    and one.first == other.first
    and one.retest == other.retest
    and (one.outcome == other.outcome
      or (one.outcome is :unproved(_) and other.outcome is :unproved(_)))
}

// The pairs can change places, so each comparison has all of the other's rows.
pub proof fn presses_change_no_comparison(
  first: (EventLog, EventLog),
  retest: (EventLog, EventLog),
  windows: Windows,
) {
  require without_presses(first.0.events) == without_presses(first.1.events)
  require without_presses(retest.0.events) == without_presses(retest.1.events)

  spec (a, b) = (found_in(first.0, windows), found_in(first.1, windows))
  spec (c, d) = (found_in(retest.0, windows), found_in(retest.1, windows))
  claim if compare(a, c) returns rows and compare(b, d) returns others {
    every row in rows {
      any other in others { is_same_verdict(row, other) }
    }
  }

  presses_change_no_verdict(first.0, first.1, windows)
  presses_change_no_verdict(retest.0, retest.1, windows)
  comparisons_agree(a, b, c, d)
}
