// The journal as rows, for the table and for a spreadsheet.
import csv
import fields
import ./sifting { Journal }

// `number` counts from 1 through the whole log, and `gap` is the time since the closure before.
pub data LogRow {
  number: Int,
  at: Int,
  switch: Text,
  previous: Text?,
  gap: Int?,
  balls: Int,
  verdict: Text,
}

pub LogRow is fields.Fields

pub fn log_row(journal: Journal, i: Int) -> LogRow {
  entry = journal.played_and_pressed[i]
  previous = journal.played_and_pressed[..i].last()
  LogRow {
    number: i + 1,
    at: entry.at,
    switch: entry.switch.label,
    previous: previous.map(it => "{it.switch.label}"),
    gap: previous.map(it => entry.at - it.at),
    balls: journal.census.in_play(entry.at),
    verdict: entry.verdict.label,
  }
}

pub fn log_as_csv(journal: Journal) -> Text {
  var writer = csv.Writer.for_people(',')
  writer.write_row(["Milliseconds since power-on", "Switch", "Balls in play", "Verdict"])
  for i in 0..journal.played_and_pressed.size {
    row = log_row(journal, i)
    writer.write_row(["{row.at}", row.switch, "{row.balls}", row.verdict])
  }

  writer.take_text()
}
