// The text file that holds a log.
import ./events { Event, EventLog, Misfit, What }
import ./recording { Time }
import ./switches { Switch }

const byte_order_mark: [u8] = [0xef, 0xbb, 0xbf]

pub type Problem =
  | bad_heading
  | not_two_fields
  | bad_time
  | too_late
  | unknown_event
  | misfit(Misfit)

// Lines are counted from 1, including the blank ones.
pub type Refusal = bad_line(number: Int, problem: Problem) | no_closure

// The line's two fields, without the spaces around them.
fn fields_of(line: [u8]) -> ([u8], [u8])? {
  (first, some(second)) = line.cut(',') else return none
  if second.has(',') { return none }
  (first.trim(), second.trim())
}

fn is_heading(line: [u8]) -> Bool {
  fields_of(line) is some((first, second)) and first == "ms".bytes and second == "event".bytes
}

fn read_time(field: [u8]) -> Time {
  if field.is_empty() or not field.all(byte => byte.is_digit()) { fail Problem.bad_time }

  // It's all digits, so it's only refused here for being too large.
  milliseconds = field.parse_digits(10) else fail Problem.too_late
  Time.of(milliseconds) else fail Problem.too_late
}

fn read_what(field: [u8]) -> What? {
  if field == "serve".bytes { return :serve }
  if field == "drain".bytes { return :drain }
  number = try field.parse_digits(10)
  :closure(try Switch.all.first_where(switch => switch.number == number))
}

fn read_event(line: [u8]) -> Event {
  (time, what) = fields_of(line) else fail Problem.not_two_fields
  Event { at: read_time(time), what: read_what(what) else fail Problem.unknown_event }
}

// This takes bytes, so that a line that isn't text is refused by its number like any other.
pub fn read_log(file: [u8]) -> EventLog {
  var log = EventLog(), number = 0, has_heading = false
  for line in (file.strip_prefix(byte_order_mark) else file).split('\n') {
    number += 1
    if line.trim().is_empty() { continue }
    if not has_heading {
      if not is_heading(line) { fail Refusal.bad_line(number, :bad_heading) }
      has_heading = true
      continue
    }

    event = read_event(line) catch problem { fail Refusal.bad_line(number, problem) }
    log.add(event) catch misfit { fail Refusal.bad_line(number, :misfit(misfit)) }
  }

  if log.closures().is_empty() { fail Refusal.no_closure }
  log
}

fn word_for(what: What) -> Text {
  match what {
    :serve => "serve"
    :drain => "drain"
    :closure(switch) => "{switch.number}"
  }
}

pub fn write_log(events: [Event]) -> Text {
  var text = "ms,event\n"
  for event in events { text.add("{event.at},{word_for(event.what)}\n") }

  text
}
