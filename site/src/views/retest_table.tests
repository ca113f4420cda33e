import test_tabs { css, open_tab }
import ../rules/samples {
  bad_when_warm_log, bouncing_log, each_minute, good_trips, half_bad_log, log_of, run_of, trip_at,
  trips, with_lines, without_line,
}
import ./page_helpers { comparison_rows, ledger, load, suspects }

with test_tabs

test "machine 1's log and its retest show that one repair worked" {
  set_time_limit(120s)
  tab = open_tab("/")
  tab.click("Save this log")
  tab.click("Service it and retest")
  tab.click("Save this log")
  load(tab, "Load a log", "before.csv", tab.downloads()[0].text())
  expect ledger(tab) == "4,352 = 4,163 + 189" and tab.is_visible("Every switch has closed")
  expect tab.count(css(".comparison")) == 0

  load(tab, "Load a retest", "after.csv", tab.downloads()[1].text())
  for _ in 0..2 {
    expect ledger(tab) == "4,402 = 4,213 + 189"
    expect comparison_rows(tab) == [
      "41 Left ramp entry Misses balls 32 of 152 0 of 157 Cured",
      "46 Orbit top Misses balls 31 of 123 31 of 123 Still there",
      "14 Left inlane Bounces 47 of 216 47 of 216 Still there",
      "16 Right outlane Phantom hits with Right sling 38 of 170 38 of 170 Still there",
      "47 Orbit exit Phantom hits with Popper 29 of 105 29 of 105 Still there",
    ]
    tab.reload()
  }

  tab.click("Invented machines")
  expect tab.value("Machine") == "1" and tab.count(css(".comparison")) == 0
  expect tab.texts(css(".serviced span")) == ["Left ramp entry was serviced"]
  tab.click("before.csv")
  expect ledger(tab) == "4,352 = 4,163 + 189" and comparison_rows(tab).size == 5
}

const ramp_top = "42 Left ramp top Misses balls"

test "an unproved repair says what's lacking" {
  tab = open_tab("/")
  load(tab, "Load a log", "first.csv", half_bad_log())
  for (retest, expected) in [
    (good_trips(9), "0 of 9 Unproved It needs 1 more chance."),
    (
      trips(10, trip => trip < 1),
      "1 of 10 Unproved It's still seen, and needs 24 more chances with no sighting to get under 3%. It needs 1 more chance after its last sighting.",
    ),
    (trips(10, trip => trip < 3), "3 of 10 Still there"),
    (
      good_trips(1).replace(",42", ",serve"),
      "0 of 0 Unproved It needs 10 more chances. The switch has no accepted hit in the retest.",
    ),
    (good_trips(10), "0 of 10 Cured"),
  ] {
    load(tab, "Load a retest", "retest.csv", retest)
    expect comparison_rows(tab) == ["{ramp_top} 5 of 10 {expected}"]
  }

  tab.click("Method")
  tab.type("Bounce window", "39")
  expect comparison_rows(tab)
    == ["{ramp_top} 5 of 10 0 of 10 Unproved A timing window is narrower than it began."]
}

test "a fault that's put down to heat asks for chances when warm" {
  tab = open_tab("/")
  load(tab, "Load a log", "first.csv", trips(40, trip => trip >= 30))
  expect tab.has_text(css(".advice"), "No miss is seen until minute 30")
  load(tab, "Load a retest", "retest.csv", good_trips(49))
  expect comparison_rows(tab) == [
    "{ramp_top} 10 of 40 0 of 49 Unproved It needs 1 more chance from minute 30 on, as heat was blamed.",
  ]
  load(tab, "Load a retest", "retest.csv", good_trips(50))
  expect comparison_rows(tab) == ["{ramp_top} 10 of 40 0 of 50 Cured"]
}

test "a new fault is listed, and its row selects its switch" {
  tab = open_tab("/")
  load(tab, "Load a log", "first.csv", good_trips(10))
  load(tab, "Load a retest", "retest.csv", good_trips(10))
  expect tab.is_visible("Neither log shows a pattern.")
  load(tab, "Load a retest", "retest.csv", half_bad_log())
  expect comparison_rows(tab) == ["{ramp_top} 0 of 10 5 of 10 New"]
  tab.click("Scoop")
  tab.click(css(".comparison tbody button"))
  expect tab.texts(css(".dossier h2")) == ["Left ramp top"]
}

test "both logs are judged with the current windows" {
  tab = open_tab("/")
  slow_chatter = "ms,event\n0,14\n50,14\n500,14\n550,14\n900,14\n950,14"
  load(tab, "Load a log", "first.csv", slow_chatter)
  load(tab, "Load a retest", "retest.csv", slow_chatter + "\n2000,14")
  expect tab.is_visible("Neither log shows a pattern.")
  tab.click("Method")
  tab.type("Bounce window", "50")
  expect comparison_rows(tab) == ["14 Left inlane Bounces 3 of 3 3 of 4 Still there"]
}

test "a trip that's made by hand is no chance" {
  tab = open_tab("/")
  load(tab, "Load a log", "first.csv", half_bad_log())
  trip = "11000,41 12000,42 13000,43 14000,14"
  paused = with_lines(good_trips(9), "10000,pause {trip} 15000,resume")
  load(tab, "Load a retest", "retest.csv", paused)
  expect comparison_rows(tab) == ["{ramp_top} 5 of 10 0 of 9 Unproved It needs 1 more chance."]
  load(tab, "Load a retest", "retest.csv", with_lines(good_trips(9), trip))
  expect comparison_rows(tab) == ["{ramp_top} 5 of 10 0 of 10 Cured"]
}

test "a switch that's still failing at the end of its retest isn't cured" {
  tab = open_tab("/")
  load(tab, "Load a log", "first.csv", half_bad_log())
  for (retest, expected) in [
    (
      trips(412, trip => trip >= 400, apart: 10_000),
      "12 of 412 Unproved It needs 10 more chances after its last sighting.",
    ),
    (trips(101, trip => trip is 0 | 1 | 90), "3 of 101 Cured"),
    (
      trips(101, trip => trip is 0 | 1 | 91),
      "3 of 101 Unproved It needs 1 more chance after its last sighting.",
    ),
  ] {
    load(tab, "Load a retest", "retest.csv", retest)
    expect comparison_rows(tab) == ["{ramp_top} 5 of 10 {expected}"]
  }
}

test "nor is one that still misses when warm, however many balls it met when cold" {
  tab = open_tab("/")
  var retest = trips(500, _ => false, apart: 4000)
  for minute in 41..=70 { retest.add(trip_at(minute * 60_000, minute % 2 == 1)) }
  load(tab, "Load a log", "first.csv", bad_when_warm_log())
  load(tab, "Load a retest", "retest.csv", retest)
  expect comparison_rows(tab) == [
    "{ramp_top} 10 of 60 15 of 530 Unproved It needs 29 more chances from minute 41 on and after its last sighting, as heat was blamed.",
  ]
}

test "a bounce that has only slowed down isn't cured, and the row says why" {
  tab = open_tab("/")
  load(tab, "Load a log", "first.csv", bouncing_log())
  load(tab, "Load a retest", "retest.csv", each_minute(10, [(0, 34), (80, 34)]))
  expect comparison_rows(tab) == [
    "34 Left target Bounces 10 of 10 0 of 20 Unproved The switch has slow repeats in the retest, which may be bounces. Try a wider bounce window.",
  ]
}

test "one early miss doesn't let a cold retest cure what may be a heat fault" {
  tab = open_tab("/")
  load(tab, "Load a log", "first.csv", without_line(bad_when_warm_log(), "121000,42"))
  for (count, expected) in [
    (28, "Unproved It needs 28 more chances from minute 41 on, as heat may be the cause."),
    (68, "Unproved It needs 1 more chance from minute 41 on, as heat may be the cause."),
    (69, "Cured"),
  ] {
    load(tab, "Load a retest", "retest.csv", good_trips(count))
    expect comparison_rows(tab) == ["{ramp_top} 11 of 60 0 of {count} {expected}"]
  }

  tab.click("first.csv")
  expect tab.texts(css(".advice")) == [
    "The ball can get past without closing it. Check the travel and gap of the opto beam. Heat may be the cause, from minute 41, as only one miss is seen before that.",
  ]
}

test "a switch that chatters for a minute in its retest is still there" {
  tab = open_tab("/")
  load(tab, "Load a log", "first.csv", bouncing_log())
  retest = with_lines(each_minute(40, [(0, 34)]), run_of(34, 41 * 60_000, 3000, 20))
  load(tab, "Load a retest", "retest.csv", retest)
  expect comparison_rows(tab) == ["34 Left target Bounces 10 of 10 1 of 41 Still there"]
}

// The left target is hit once a second.
fn target_hits(count: Int, bounces: Str) -> Text {
  with_lines(log_of("0,serve"), run_of(34, 0, count, 1000) + bounces)
}

test "a pattern that rests on one burst is only cured at a lower rate" {
  tab = open_tab("/")
  load(tab, "Load a log", "first.csv", target_hits(200, run_of(34, 20, 10, 20)))
  expect suspects(tab) == ["34 Left target Bounces Bounced on 1 of 200 hits"]
  load(tab, "Load a retest", "retest.csv", target_hits(1006, run_of(34, 20, 6, 1000)))
  expect comparison_rows(tab) == [
    "34 Left target Bounces 1 of 200 6 of 1006 Unproved Its rate is no lower than the first log's, and it needs 195 more chances with no sighting to get under that.",
  ]
  load(tab, "Load a retest", "retest.csv", target_hits(1005, run_of(34, 20, 5, 1000)))
  expect comparison_rows(tab) == ["34 Left target Bounces 1 of 200 5 of 1005 Cured"]
}

test "where heat may be the cause, the chances have to come after a late miss too" {
  tab = open_tab("/")
  load(tab, "Load a log", "first.csv", without_line(bad_when_warm_log(), "121000,42"))
  load(tab, "Load a retest", "retest.csv", trips(70, trip => trip == 60))
  expect comparison_rows(tab) == [
    "{ramp_top} 11 of 60 1 of 70 Unproved It needs 19 more chances from minute 41 on and after its last sighting, as heat may be the cause.",
  ]
}

test "a row gives all of its reasons in order, and a reload takes away the narrow window" {
  tab = open_tab("/")
  load(tab, "Load a log", "first.csv", bouncing_log())
  retest = with_lines(each_minute(3, [(0, 34), (50, 34)]), "180000,34 180020,34")
  load(tab, "Load a retest", "retest.csv", retest)
  tab.click("Method")
  tab.type("Bounce window", "39")
  start = "34 Left target Bounces 10 of 10 1 of 7 Unproved It's still seen, and needs 27 more chances with no sighting to get under 3%. It needs 5 more chances after its last sighting."
  end =
    "The switch has slow repeats in the retest, which may be bounces. Try a wider bounce window."
  expect comparison_rows(tab) == ["{start} A timing window is narrower than it began. {end}"]
  tab.reload()
  expect comparison_rows(tab) == ["{start} {end}"]
}

test "a switch that misses and bounces has two cards and two rows, and its lamp shows the miss" {
  tab = open_tab("/")
  load(tab, "Load a log", "first.csv", with_lines(half_bad_log(), run_of(42, 301_020, 5, 60_000)))
  expect tab.texts(css(".suspect.open .summary"))
    == ["Missed 5 of 10 known crossings", "Bounced on 5 of 5 hits"]
  expect tab.texts(css(".lamp.is-miss")) == ["42"] and tab.count(css(".lamp.is-bounce")) == 0
  load(tab, "Load a retest", "retest.csv", good_trips(10))
  expect comparison_rows(tab)
    == ["{ramp_top} 5 of 10 0 of 10 Cured", "42 Left ramp top Bounces 5 of 5 0 of 10 Cured"]
}
