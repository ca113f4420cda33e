import test_tabs { open_tab }
import ../machine/session { run_session }

with test_tabs

test "an invented machine's log is saved with each closure, serve and drain" {
  tab = open_tab("/")
  tab.click("Save this log")
  file = tab.downloads()[0]
  lines = file.text().lines().map(line => "{line}")
  serves = lines.count(line => line.ends_with(",serve"))
  expect file.name == "machine-1.csv" and lines[0] == "ms,event" and lines.has("84069,14")
  expect serves == run_session(1, []).recording.balls.size and lines.size == 1 + 4352 + 2 * serves
}
