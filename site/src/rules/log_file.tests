import ../machine/session { run_session }
import ./clues { Charge }
import ./events { events_of }
import ./findings { investigate }
import ./recording { Closure, Recording, balls_in_play }
import ./samples { Play, log_of, read_findings, three_symptoms_log, with_lines, without_line }
import ./sifting { Tally, Windows, sift }

fn stays(file: Str) -> List<(Int, Int)> {
  read_log(file).recording().balls.map(ball => (ball.served, ball.drained))
}

const missed_top = Charge { symptom: :miss, switch: :left_ramp_top }
const bounced = Charge { symptom: :bounce, switch: :left_inlane }
const shaken = Charge { symptom: :phantom, switch: :left_target, partner: :left_bumper }

test "a miss, a bounce and a phantom are found, with or without the last drain" {
  findings =
    read_findings(each("{three_symptoms_log}", without_line(three_symptoms_log, "6500,drain")))
  tally = Tally(findings.journal.played)
  expect (tally.raw, tally.accepted, tally.bounces, tally.phantoms) == (11, 9, 1, 1)
  expect findings.suspects.map(it => (it.charge, it.sightings.size, it.chances))
    == [(missed_top, 1, 1), (bounced, 1, 1), (shaken, 1, 1)]
}

test "a second ball takes away the miss, and leaves the ledger" {
  findings = read_findings(with_lines(three_symptoms_log, "3500,serve"))
  expect Tally(findings.journal.played) == Tally(read_findings(three_symptoms_log).journal.played)
  expect findings.suspects.map(it => it.charge) == [bounced, shaken]
}

test "with no ball in play, only a bounce is evidence" {
  findings = read_findings(without_line(without_line(three_symptoms_log, "0,serve"), "6500,drain"))
  expect findings.journal.played.filter(it => it.switch == :left_target).map(it => it.verdict)
    == [:unclear]
  expect findings.suspects.map(it => it.charge) == [bounced]
}

test "a drain ends the oldest ball, and the others last until the last line" {
  expect stays("ms,event\n1,serve\n2,serve\n3,serve\n4,drain\n5,11\n9,serve")
    == [(1, 4), (2, 9), (3, 9), (9, 9)]
}

test "closures at one time keep the file's order" {
  expect read_log("ms,event\n5,47\n5,11\n5,serve\n5,23").closures().map(it => it.switch.number)
    == [47, 11, 23]
}

test "blank lines, spaces, Windows line ends and a byte-order mark change nothing" {
  untidy = "\n" + three_symptoms_log.replace(",", " ,\t ").replace("\n", " \r\n  \r\n ")
  expect read_log(concat([byte_order_mark, untidy])) == read_log(three_symptoms_log)
  expect read_log(three_symptoms_log.trim()) == read_log(three_symptoms_log)
}

test "a bad line is refused with its number" {
  (line, problem) = each(
    ("2304,38", Problem.unknown_event),
    ("2304,", :unknown_event),
    ("2304,+34", :unknown_event),
    ("2304,3 4", :unknown_event),
    ("2304,Serve", :unknown_event),
    ("2299,34", :misfit(:backwards)),
    ("2304.5,34", :bad_time),
    ("+2304,34", :bad_time),
    ("-1,34", :bad_time),
    (",34", :bad_time),
    ("2_304,34", :bad_time),
    ("ms,event", :bad_time),
    ("2304", :not_two_fields),
    ("2304,34,", :not_two_fields),
    ("99999999999999999999999,34", :too_late),
  )
  expect read_log(three_symptoms_log.replace("2304,34", line)) fails Refusal.bad_line(7, problem)
}

expect read_log(three_symptoms_log + "7000,drain") fails Refusal.bad_line(15, :misfit(:no_ball))
expect read_log(three_symptoms_log + "28800000,23") fails Refusal.bad_line(15, :too_late)
expect read_log(three_symptoms_log + "28799999,23").end() == 28_799_999
expect read_log("ms,event\n5,drain\n5,serve\n5,11") fails Refusal.bad_line(2, :misfit(:no_ball))

expect read_log(concat([three_symptoms_log, "7000,", [0xff]])) fails Refusal.bad_line(
  15,
  :unknown_event,
)

test "the first bad line is the one that's named, and blank lines count" {
  expect read_log("\r\n\nms,event\n\n0,99\n1,98") fails Refusal.bad_line(5, :unknown_event)
  expect read_log("\n0,serve\nms,event\n0,11") fails Refusal.bad_line(2, :bad_heading)
}

test "a file with no closure is refused" {
  expect read_log(each("", "ms,event", "ms,event\n0,serve\n9,drain\n")) fails Refusal.no_closure
}

test "the event after the 50,000th is refused" {
  full = "ms,event\n\n0,serve\n" + "7,11\n".repeat(49_999)
  expect read_log(full).events.size == 50_000
  expect read_log(full + "7,drain") fails Refusal.bad_line(50_003, :misfit(:too_many))
}

test "pauses and resumes have to take turns, even at one time" {
  (lines, number, misfit) = each(
    ("0,23 5,pause 9,pause", 4, Misfit.already_paused),
    ("0,23 5,resume", 3, :not_paused),
    ("0,23 5,resume 5,pause", 3, :not_paused),
    ("0,23 5,pause 5,resume 5,resume", 5, :not_paused),
    ("0,23 5,pause 6,resume 7,pause 8,23 9,pause", 7, :already_paused),
    ("0,23 5,pause 6,drain", 4, :no_ball),
    ("0,23 5,pause 4,resume", 4, :backwards),
  )
  expect read_log(log_of(lines)) fails Refusal.bad_line(number, :misfit(misfit))
}

expect read_log(log_of("0,pause 5,resume")) fails Refusal.no_closure

test "a log is saved with its pauses, though the last is open and has all the closures" {
  file = log_of("0,pause 0,resume 0,pause 0,23 7,serve 9,23")
  expect write_log(read_log(file).events) == file
}

test "pauses and resumes count toward the 50,000" {
  full = "ms,event\n0,11\n0,11\n" + "7,pause\n7,resume\n".repeat(24_999)
  expect read_log(full).events.size == 50_000
  expect read_log(full + "7,pause") fails Refusal.bad_line(50_002, :misfit(:too_many))
}

test "the balls in play are those served and not yet drained, by a plain count" (
  steps: List<(u8, u8)>,
) {
  var file = "ms,event\n0,11", at = 0, serves = List<Int>(), drains = List<Int>()
  for i, (gap, choice) in steps {
    at += Int(gap) % 3
    word = ["serve", "serve", "drain", "26"][Int(choice) % 4]
    file.add("\n{at},{word}")
    if word == "serve" { serves.push(at) }
    if word == "drain" { drains.push(at) }
    if drains.size > serves.size {
      expect read_log(file) fails Refusal.bad_line(i + 3, :misfit(:no_ball))
      return
    }
  }

  balls = read_log(file).recording().balls
  for moment in 0..=at {
    expect balls_in_play(balls, moment)
      == serves.count(it => it <= moment) - drains.count(it => it < moment)
  }
}

expect write_log(read_log(three_symptoms_log).events) == three_symptoms_log

test "a full log whose ball never drains is saved without a drain, so that it still loads" {
  full = read_log("ms,event\n0,serve\n" + "7,11\n".repeat(49_999))
  expect read_log(write_log(full.events)) == full
}

fn loads_back_the_same(recording: Recording, windows: Windows) -> Bool {
  before = investigate(sift(recording, windows))
  after = read_findings(write_log(events_of(recording)), windows)
  after.journal.played == before.journal.played
    and after.misses == before.misses
    and after.suspects == before.suspects
}

test "an invented machine's log loads back with the same verdicts, misses and suspects" {
  recording = run_session(each(1..=6), []).recording
  expect loads_back_the_same(recording, each(Windows {}, Windows { bounce: 0, phantom: 20 }))
}

test "so does any other, though its balls tie, or drain out of turn" (play: Play) {
  journal = play.journal()
  closures = journal.played.map(it => Closure { at: it.at, switch: it.switch })
  if closures.is_empty() { return }
  expect loads_back_the_same(
    Recording { closures, balls: journal.balls, end: journal.end },
    journal.windows,
  )
}
