// Shows that a saved file splits into the lines and the fields that it was made from.
part of log_file

proof fn line_has_its_fields(event: Event) {
  claim not line_of(event).has('\n') and not line_of(event).trim().is_empty()
  claim fields_of(line_of(event)) is some((time, word))
    and time == signed_decimal(event.at)
    and word == word_of(event.what)
}

spec fn are_the_lines(lines: [[u8]], events: [Event]) -> Bool {
  lines.size == events.size + 2
    and lines[0] == "ms,event".bytes
    and lines[events.size + 1].is_empty()
    and every i, event in events { lines[i + 1] == line_of(event) }
}

proof fn file_has_its_lines(events: [Event]) {
  claim are_the_lines(file_of(events).parts('\n'), events)

  last = events.last() else return
  earlier = events[..events.size - 1]
  file_has_its_lines(earlier)

  // The earlier lines end with a newline, after which the last one goes.
  before = file_of(earlier)[..file_of(earlier).size - 1]
  prove file_of(earlier) == before + ['\n'] + []
  prove file_of(events) == before + ['\n'] + (line_of(last) + ['\n'] + [])
}

// What the reader has after that many lines of a saved file.
spec fn has_read(lines: Int, saved: [Event], has_heading: Bool, events: [Event]) -> Bool {
  has_heading == (lines > 0) and events == saved[..min(max(lines - 1, 0), saved.size)]
}

spec fn is_next_line(line: [u8], done: Int, saved: [Event]) -> Bool {
  if done == 0 { return is_heading(line) and not line.trim().is_empty() }
  if done > saved.size { return line.is_empty() }
  line == line_of(saved[done - 1])
    and not line.trim().is_empty()
    and can_follow(saved[..done - 1], saved[done - 1])
}
