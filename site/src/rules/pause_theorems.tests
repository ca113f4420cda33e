// Generated logs with pauses, each written in three ways.
import ./retests { compare }
import ./samples { half_bad_log, read_findings }
import ./sifting { Windows }
import ./warnings { find_repeaters, too_few_lone_hits }

const gaps = [0, 2, 8, 9, 40, 41, 1000, 600_000]
const words = ["41", "42", "43", "41", "43", "14", "turn", "turn", "serve", "drain"]

type Lines = List<(u8, u8)> where it.size <= 40

// `unpressed` leaves out the presses, and `plain` the pauses and resumes too. `turns` has the
// number of closures in `plain` before each pause.
data Versions { whole: Text, unpressed: Text, plain: Text, presses: Int, turns: List<Int> }

fn versions(lines: Lines) -> Versions {
  start = "ms,event\n0,serve\n0,14\n"
  var made = Versions { whole: start, unpressed: start, plain: start, presses: 0, turns: [] }
  var at = 0, balls = 1, closures = 1, is_paused = false
  for (gap, choice) in lines {
    at += gaps[Int(gap) % gaps.size]
    word = words[Int(choice) % words.size]
    if word == "turn" {
      is_paused = not is_paused
      if is_paused { made.turns.push(closures) }
      turn = "{at},{if is_paused { "pause" } else { "resume" }}\n"
      made.whole.add(turn)
      made.unpressed.add(turn)
      continue
    }

    if word == "drain" and balls == 0 { continue }
    balls += Int(word == "serve") - Int(word == "drain")
    is_closure = word != "serve" and word != "drain"
    made.whole.add("{at},{word}\n")
    if is_closure and is_paused {
      made.presses += 1
    } else {
      closures += Int(is_closure)
      made.unpressed.add("{at},{word}\n")
      made.plain.add("{at},{word}\n")
    }
  }

  made
}

test "whatever is pressed, the suspects, the warnings and the comparison stay the same" (
  lines: Lines,
  bounce: u8,
  phantom: u8,
) {
  windows = Windows { bounce: (Int(bounce) + 40) % 81, phantom: (Int(phantom) + 8) % 21 }
  files = versions(lines)
  (pressed, unpressed) =
    (read_findings(files.whole, windows), read_findings(files.unpressed, windows))
  other = read_findings(half_bad_log(), windows)
  expect pressed.journal.played_and_pressed.count(it => it.verdict == :by_hand) == files.presses
  expect pressed.suspects == unpressed.suspects
  expect find_repeaters(pressed.journal) == find_repeaters(unpressed.journal)
  expect too_few_lone_hits(pressed.journal) == too_few_lone_hits(unpressed.journal)
  expect compare(other, pressed) == compare(other, unpressed)
  expect compare(pressed, other) == compare(unpressed, other)
}

test "a pause takes away the misses that it interrupts, and changes no verdict" (lines: Lines) {
  files = versions(lines)
  (paused, plain) = (read_findings(files.whole), read_findings(files.plain))
  expect paused.journal.played.map(it => (it.at, it.switch, it.verdict))
    == plain.journal.played.map(it => (it.at, it.switch, it.verdict))
  expect paused.misses
    == plain.misses.filter(it => not files.turns.any(turn => it.hop.from < turn <= it.hop.to))
}
