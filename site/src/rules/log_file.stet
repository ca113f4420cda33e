// The text file that holds a log.
import ./events { Event, EventLog, Misfit, What, can_follow }
import ./recording { Time }
import ./switches { Switch }

part proofs/log_file

const byte_order_mark: [u8] = [0xef, 0xbb, 0xbf]

pub type Problem =
  | bad_heading
  | not_two_fields
  | bad_time
  | too_late
  | unknown_event
  | misfit(Misfit)

// Lines are counted from 1, including the blank ones.
pub type Refusal = bad_line(number: Int, problem: Problem) | no_closure

spec fn word_of(what: What) -> [u8] {
  match what {
    :serve => "serve".bytes
    :drain => "drain".bytes
    :pause => "pause".bytes
    :resume => "resume".bytes
    :closure(switch) => signed_decimal(switch.number)
  }
}

spec fn line_of(event: Event) -> [u8] { signed_decimal(event.at) + [','] + word_of(event.what) }

pub spec fn file_of(events: [Event]) -> [u8] {
  "ms,event\n".bytes + events.flat_map(event => line_of(event) + ['\n'])
}

// The line's two fields, without the spaces around them.
fn fields_of(line: [u8]) -> ([u8], [u8])? {
  (first, some(second)) = line.cut(',') else return none
  if second.has(',') { return none }
  (first.trim(), second.trim())
}

fn is_heading(line: [u8]) -> Bool {
  fields_of(line) is some((first, second)) and first == "ms".bytes and second == "event".bytes
}

fn read_time(field: [u8]) -> Time {
  claim every at: Time {
    if field == signed_decimal(at) { succeeds and result == at }
  }

  if field.is_empty() or not field.all(byte => byte.is_digit()) { fail Problem.bad_time }

  // It's all digits, so it's only refused here for being too large.
  milliseconds = field.parse_digits(10) else fail Problem.too_late
  Time.of(milliseconds) else fail Problem.too_late
}

fn read_what(field: [u8]) -> What? {
  claim every what: What {
    if field == word_of(what) { result == what }
  }

  if field == "serve".bytes { return :serve }
  if field == "drain".bytes { return :drain }
  if field == "pause".bytes { return :pause }
  if field == "resume".bytes { return :resume }
  number = try field.parse_digits(10)
  :closure(try Switch.all.first_where(switch => switch.number == number))
}

fn read_event(line: [u8]) -> Event {
  claim every event: Event {
    if line == line_of(event) { succeeds and result == event }
  } by {
    line_has_its_fields(event)
  }

  (time, what) = fields_of(line) else fail Problem.not_two_fields
  Event { at: read_time(time), what: read_what(what) else fail Problem.unknown_event }
}

// This takes bytes, so that a line that isn't text is refused by its number like any other.
pub fn read_log(file: [u8]) -> EventLog {
  claim never panics
  claim if succeeds { not result.closures().is_empty() }
  claim every saved: EventLog {
    if file == file_of(saved.events) and not saved.closures().is_empty() {
      succeeds and result.events == saved.events
    }
  }

  text = file.strip_prefix(byte_order_mark) else file
  prove every saved: EventLog {
    if file == file_of(saved.events) { are_the_lines(text.parts('\n'), saved.events) }
  } by {
    file_has_its_lines(saved.events)
  }

  var log = EventLog(), has_heading = false
  for done, line in text.split('\n') {
    invariant every saved: EventLog {
      if file == file_of(saved.events) { has_read(done, saved.events, has_heading, log.events) }
    }

    prove every saved: EventLog {
      if file == file_of(saved.events) { is_next_line(line, done, saved.events) }
    } by {
      if 0 < done <= saved.events.size { line_has_its_fields(saved.events[done - 1]) }

      // These cases keep the search short.
      if file == file_of(saved.events) {
        prove are_the_lines(text.parts('\n'), saved.events)
        if done == 0 {
          prove line == "ms,event".bytes
          prove is_heading(line) and not line.trim().is_empty()
        } else if done <= saved.events.size {
          prove line == line_of(saved.events[done - 1])
          prove can_follow(saved.events[..done - 1], saved.events[done - 1])
        }
      }
    }

    number = done + 1
    if line.trim().is_empty() { continue }
    if not has_heading {
      if not is_heading(line) { fail Refusal.bad_line(number, :bad_heading) }
      has_heading = true
      continue
    }

    event = read_event(line) catch problem { fail Refusal.bad_line(number, problem) }
    log.add(event) catch misfit { fail Refusal.bad_line(number, :misfit(misfit)) }
  }

  if log.closures().is_empty() { fail Refusal.no_closure }
  log
}

fn word_for(what: What) -> Text {
  claim result.bytes == word_of(what)

  match what {
    :serve => "serve"
    :drain => "drain"
    :pause => "pause"
    :resume => "resume"
    :closure(switch) => "{switch.number}"
  }
}

pub fn write_log(events: [Event]) -> Text {
  claim result.bytes == file_of(events)

  var text = "ms,event\n"
  for event in events { text.add("{event.at},{word_for(event.what)}\n") }

  text
}
