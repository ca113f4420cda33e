// Turns each miss, burst of bounces and phantom into a clue against one switch.
import ./misses { Hop, Miss, are_the_misses, is_miss }
import ./sifting { Entry, Journal, Verdict }
import ./switches { Switch }

pub table Symptom | label: Str {
  miss            | "Misses balls"
  bounce          | "Bounces"
  phantom         | "Phantom hits"
}

// The run of the journal's played entries that shows a symptom once, including both ends.
pub data Sighting { first: Int, last: Int }

// `partner` is the switch that a phantom fires with.
pub data Charge { symptom: Symptom, switch: Switch, partner: Switch? = none }

pub data Clue { charge: Charge, sighting: Sighting }

// The switch closes at `first`, and every closure of it from then to `last` is a bounce.
pub spec fn is_burst(entries: [Entry], switch: Switch, first: Int, last: Int) -> Bool {
  0 <= first < last < entries.size
    and entries[first].switch == switch
    and entries[first].verdict != :bounce
    and entries[last].switch == switch
    and every i in first + 1..last + 1 {
      entries[i].switch != switch or entries[i].verdict == :bounce
    }
}

// Whether that part of the journal really shows what the switch is charged with.
pub spec fn shows(journal: Journal, charge: Charge, sighting: Sighting) -> Bool {
  (entries, first, last) = (journal.played, sighting.first, sighting.last)
  0 <= first < last < entries.size and match charge.symptom {
    :miss => charge.partner is none
      and is_miss(journal, Miss { switch: charge.switch, hop: Hop { from: first, to: last } })
    :bounce => charge.partner is none and is_burst(entries, charge.switch, first, last)
    :phantom => last == first + 1
      and entries[last].verdict == :phantom
      and entries[last].switch == charge.switch
      and charge.partner == entries[first].switch
  }
}

pub spec fn has_miss(charge: Charge, sighting: Sighting, miss: Miss) -> Bool {
  charge.symptom == :miss
    and charge.switch == miss.switch
    and sighting.first == miss.hop.from
    and sighting.last == miss.hop.to
}

// Whether entry `i` is a bounce or a phantom, and this sighting accounts for it as one.
pub spec fn has_closure(charge: Charge, sighting: Sighting, entries: [Entry], i: Int) -> Bool {
  0 <= i < entries.size
    and sighting.first < i <= sighting.last
    and charge.switch == entries[i].switch
    and match charge.symptom {
      :miss => false
      :bounce => entries[i].verdict == :bounce
      :phantom => entries[i].verdict == :phantom
    }
}

// Each clue is true, and those for one charge are in time order and don't overlap.
pub spec fn are_sound(journal: Journal, clues: [Clue]) -> Bool {
  (every clue in clues { shows(journal, clue.charge, clue.sighting) })
    and every j in 0..clues.size {
      every i in 0..j {
        clues[i].charge != clues[j].charge or clues[i].sighting.last <= clues[j].sighting.first
      }
    }
}

// There's a sighting, each one is true, and they're in time order and don't overlap.
pub spec fn is_supported(journal: Journal, charge: Charge, sightings: [Sighting]) -> Bool {
  sightings.size > 0
    and (every sighting in sightings { shows(journal, charge, sighting) })
    and every j in 0..sightings.size {
      every i in 0..j { sightings[i].last <= sightings[j].first }
    }
}

pub spec fn has_each(clues: [Clue], entries: [Entry], verdict: Verdict, end: Int) -> Bool {
  every i, entry in entries {
    if i < end and entry.verdict == verdict {
      any clue in clues { has_closure(clue.charge, clue.sighting, entries, i) }
    }
  }
}

fn miss_clues(misses: [Miss]) -> List<Clue> {
  misses.map(miss => Clue {
    charge: Charge { symptom: :miss, switch: miss.switch },
    sighting: Sighting { first: miss.hop.from, last: miss.hop.to },
  })
}

// A burst of bounces is one sighting, which begins at the closure that set it off.
fn bounce_clues(journal: Journal) -> List<Clue> {
  claim never panics
  claim every clue in result { clue.charge.symptom == :bounce }
  claim are_sound(journal, result)
    and has_each(result, journal.played, :bounce, journal.played.size)

  entries = journal.played
  var clues = List<Clue>()
  for i, entry in entries {
    invariant every clue in clues { clue.charge.symptom == :bounce and clue.sighting.last < i }
    invariant are_sound(journal, clues)
    invariant has_each(clues, entries, :bounce, i)

    if entry.verdict != :bounce { continue }
    previous = entries[..i].find_last_where(other => other.switch == entry.switch)
      else panic("a bounce follows a closure of its switch")
    if entries[previous].verdict == :bounce {
      burst = clues.find_last_where(clue => clue.sighting.last == previous)
        else panic("the bounce before ended a burst")
      clues[burst].sighting.last = i
    } else {
      charge = Charge { symptom: :bounce, switch: entry.switch }
      clues.push(Clue { charge, sighting: Sighting { first: previous, last: i } })
    }
  }

  clues
}

fn phantom_clues(journal: Journal) -> List<Clue> {
  claim never panics
  claim every clue in result { clue.charge.symptom == :phantom }
  claim are_sound(journal, result)
    and has_each(result, journal.played, :phantom, journal.played.size)

  entries = journal.played
  var clues = List<Clue>()
  for i, entry in entries {
    invariant every clue in clues { clue.charge.symptom == :phantom and clue.sighting.last < i }

    if entry.verdict != :phantom { continue }
    charge = Charge { symptom: :phantom, switch: entry.switch, partner: entries[i - 1].switch }
    clues.push(Clue { charge, sighting: Sighting { first: i - 1, last: i } })
  }

  clues
}

pub fn find_clues(journal: Journal, misses: [Miss]) -> List<Clue> {
  proved require are_the_misses(journal, misses)
  claim are_sound(journal, result)
  claim every miss in misses {
    any clue in result { has_miss(clue.charge, clue.sighting, miss) }
  }

  claim has_each(result, journal.played, :bounce, journal.played.size)
  claim has_each(result, journal.played, :phantom, journal.played.size)

  miss_clues(misses) + bounce_clues(journal) + phantom_clues(journal)
}
