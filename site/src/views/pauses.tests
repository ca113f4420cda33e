// What the page shows of a log with pauses.
import test_tabs { BrowserTab, css, open_tab, role }
import ../rules/samples { half_bad_log, log_of, with_lines }
import ./page_helpers { comparison_rows, ledger, load, suspects }

with test_tabs

fn verdicts(tab: BrowserTab, switch: Str) -> List<Text> {
  tab.click(css(".lamp", text: switch))
  tab.click("Log")
  tab.texts(css(".log .verdict"))
}

fn only_by_hand(tab: BrowserTab) -> List<Text> { tab.texts(css(".never-closed li:has(small)")) }

test "a retest in which 42 was only pressed proves nothing, with or without its resume" {
  tab = open_tab("/")
  load(tab, "Load a log", "first.csv", half_bad_log())
  pressed = List.filled_by(10, i => "{(i + 1) * 1000},42").join(" ")
  retest = log_of("0,serve 500,pause {pressed}{each(" 11000,resume", "")}")
  load(tab, "Load a retest", "retest.csv", retest)
  expect suspects(tab) == [] and ledger(tab) == "10 = 0 + 10"
  expect tab.is_visible("28 switches never closed") and tab.count(css(".never-closed li")) == 28
  expect only_by_hand(tab) == ["42 Left ramp top only by hand"]
  expect comparison_rows(tab) == [
    "42 Left ramp top Misses balls 5 of 10 0 of 0 Unproved It needs 10 more chances. The switch has no accepted hit in the retest.",
  ]
}

const presses = "10000,pause 11000,34 11020,34 12000,23 12004,35 13000,resume"

test "presses in a pause are raw closures that are set aside, and no gaps between hits" {
  tab = open_tab("/")
  load(tab, "Load a log", "first.csv", half_bad_log())
  expect tab.count(css(":is(.ledger, .legend) .is-by_hand")) == 0
  load(tab, "Load a log", "first.csv", with_lines(half_bad_log(), presses))
  expect tab.texts(css(".ledger dd")) == ["39", "35", "4", "0", "0", "0", "4"]
  tab.click("Left target")
  expect tab.has_text(css(".dossier hgroup p"), "2 raw = 0 accepted + 2 set aside")
  expect tab.is_visible("Minutes 0 to 5: 2 by hand")
  expect tab.texts(css(".legend .is-by_hand")) == ["by hand"]
  expect tab.count(css(".gaps b, .neighbor")) == 0
  tab.click("Matrix")
  expect tab.texts(css(".cell[aria-pressed=true] small")) == ["2 closures"]
  tab.click("Log")
  tab.click("Download the whole log as CSV")
  lines = tab.downloads()[0].text().lines().map(line => "{line.trim()}")
  expect lines.size == 1 + 39 and lines[4] == "11000,Left target,1,By hand"
}

test "a press is the line before in the Log tab, but never what fired before" {
  tab = open_tab("/")
  file = with_lines(half_bad_log(), "10000,pause 11000,35 12000,resume")
  load(tab, "Load a log", "first.csv", file)
  tab.click("Left ramp entry")
  expect tab.texts(css(".before :is(.name, .number)")) == ["Left inlane", "8"]
  tab.click("Log")
  expect tab.texts(css(".log tbody tr:nth-child(2) :is(th, td)"))
    == ["1:00.000", "Center target", "49 s", "1", "Accepted"]
}

test "the order of the lines decides which closures are by hand" {
  tab = open_tab("/")
  lines = "0,serve 2000,23 2000,pause 2000,24 3000,34 3000,resume 3000,35 3020,34"
  load(tab, "Load a log", "ties.csv", log_of(lines))
  expect verdicts(tab, "23") == ["Accepted"] and verdicts(tab, "24") == ["By hand"]
  expect verdicts(tab, "35") == ["Accepted"] and verdicts(tab, "34") == ["By hand", "Accepted"]
  expect tab.count(css(".verdict.is-by_hand")) == 1
  expect suspects(tab) == [] and ledger(tab) == "5 = 3 + 2"
}

test "serves and drains in a pause count as usual" {
  tab = open_tab("/")
  for (balls, card) in [
    ("11000,serve", "Maybe chance Missed 1 of 1"),
    ("11000,serve 11500,drain", "Misses balls Missed 5 of 10"),
  ] {
    load(
      tab,
      "Load a log",
      "first.csv",
      with_lines(half_bad_log(), "10000,pause {balls} 12000,resume"),
    )
    expect suspects(tab) == ["42 Left ramp top {card} known crossings"]
  }
}

test "a log's pause and its presses outlast a reload, and saving it and loading it again" {
  tab = open_tab("/")
  load(tab, "Load a log", "first.csv", with_lines(half_bad_log(), presses))
  match each("loaded", "reloaded", "saved") {
    "reloaded" => tab.reload()
    "saved" => {
      tab.click("Save this log")
      load(tab, "Load a log", "again.csv", tab.downloads()[0].text())
    }
    else => {}
  }

  expect suspects(tab) == ["42 Left ramp top Misses balls Missed 5 of 10 known crossings"]
  expect tab.is_visible("24 switches never closed")
  expect only_by_hand(tab) == [
    "23 Left bumper only by hand",
    "34 Left target only by hand",
    "35 Center target only by hand",
  ]
  expect tab.is_visible(role(:img, "1 pause")) and tab.count(css(".strip .pause")) == 1
  expect tab.count(css(".strip .multiball")) == 0
  expect verdicts(tab, "34") == ["By hand", "By hand"]
}

test "pauses are drawn to scale on a strip of their own, and an open one runs to the last line" {
  tab = open_tab("/")
  lines = "0,serve 0,serve 540000,pause 1620000,resume 2700000,pause 4320000,23"
  load(tab, "Load a log", "long.csv", log_of(lines))
  expect tab.is_visible(role(:img, "2 pauses")) and tab.texts(css(".legend .pause")) == ["paused"]
  expect tab.attribute(css(".strip .pause:first-child"), "style") == "left: 10%; width: 20%;"
  expect tab.attribute(css(".strip .pause:last-child"), "style") == "left: 50%; width: 30%;"
  expect tab.attribute(css(".strip .multiball:only-child"), "style") == "left: 0%; width: 80%;"
  tab.click("Invented machines")
  expect tab.count(css(".strip")) == 1 and tab.count(css(".pause")) == 0
}
