// Finds what could make a log's list of suspects mislead.
import ./lone_hits { is_lone_ball_hit, was_hit_by_lone_ball }
import ./sifting { Entry, Journal, widest_windows }
import ./switches { Switch }

// The warning suggests a wider bounce window, so it only counts repeats that one could set aside.
pub const slow_repeat_window = widest_windows.bounce

// A switch is named once its slow repeats reach both of these.
const repeats_to_be_named = 3
const percent_to_be_named = 3

pub data Repeater { key switch: Switch, repeats: Int, hits: Int }

pub spec fn is_hit(entry: Entry, switch: Switch) -> Bool {
  entry.switch == switch and entry.verdict == :accepted
}

// Whether entry `i` is a lone ball's hit on the switch, within 80 ms of an earlier hit on it.
pub spec fn is_slow_repeat(journal: Journal, switch: Switch, i: Int) -> Bool {
  entry = journal.played.get(i) else return false
  is_lone_ball_hit(journal, entry, switch)
    and any it in journal.played[..i] { is_hit(it, switch) and entry.at - it.at <= 80 }
}

pub spec fn slow_repeats_of(journal: Journal, switch: Switch) -> Int {
  range_list(0, journal.played.size).count(i => is_slow_repeat(journal, switch, i))
}

pub spec fn repeats_slowly(journal: Journal, switch: Switch) -> Bool {
  repeats = slow_repeats_of(journal, switch)
  repeats >= 3 and 100 * repeats >= 3 * journal.played.count(it => is_hit(it, switch))
}

// The switch's counts, if it has enough slow repeats to be named for them.
pub fn as_repeater(journal: Journal, switch: Switch) -> Repeater? {
  claim (result is not none) == repeats_slowly(journal, switch)
  claim if result is some(found) {
    found.switch == switch
      and found.repeats == slow_repeats_of(journal, switch)
      and found.hits == journal.played.count(it => is_hit(it, switch))
  }

  var repeats = 0, hits = 0, previous: Int? = none
  for done, entry in journal.played {
    invariant repeats == range_list(0, done).count(i => is_slow_repeat(journal, switch, i))
    invariant previous == journal.played[..done].last_where(it => is_hit(it, switch))?.at

    if entry.switch != switch or entry.verdict != :accepted { continue }
    is_soon = previous is some(at) and entry.at - at <= slow_repeat_window
    if is_soon and was_hit_by_lone_ball(journal, entry) { repeats += 1 }
    hits += 1
    previous = entry.at
  }

  if repeats < repeats_to_be_named or 100 * repeats < percent_to_be_named * hits { return none }
  Repeater { switch, repeats, hits }
}

pub fn find_repeaters(journal: Journal) -> List<Repeater> {
  claim every switch: Switch {
    (any it in result { it.switch == switch }) == repeats_slowly(journal, switch)
  }

  claim every found in result { as_repeater(journal, found.switch) == found }

  Switch.all.filter_map(switch => as_repeater(journal, switch))
}

pub data LoneHits { lone: Int, hits: Int }

// The log's counts, if under half of its hits had a lone ball.
pub fn too_few_lone_hits(journal: Journal) -> LoneHits? {
  spec accepted = journal.played.count(it => it.verdict == :accepted)
  spec alone = journal.played.count(it => is_lone_ball_hit(journal, it, it.switch))
  claim (result is not none) == (alone < accepted - alone)
  claim if result is some(found) { found.lone == alone and found.hits == accepted }

  hits = journal.played.count(entry => entry.verdict == :accepted)
  lone = journal.played.count(entry => was_hit_by_lone_ball(journal, entry))
  if 2 * lone >= hits { return none }
  LoneHits { lone, hits }
}
