// A test that loads no log is of machine 1. Those figures were worked out apart from the page's
// code, from its raw log.
import test_tabs { css, open_tab }
import ../rules/samples {
  each_minute, log_of, repeating_trips, run_of, three_symptoms_log, with_lines,
}
import ./page_helpers { load, suspects }

with test_tabs

test "the suspects are listed with their counts, misses first and strays last" {
  tab = open_tab("/")
  expect tab.texts(css(".suspect strong")) == [
    "Left ramp entry", "Orbit top", "Left inlane", "Right outlane", "Orbit exit", "Right bumper",
  ]
  expect tab.texts(css(".suspect:not(.stray) .summary")) == [
    "Missed 32 of 152 known crossings",
    "Missed 31 of 123 known crossings",
    "Bounced on 47 of 216 hits",
    "Fired with Right sling on 38 of 170 hits",
    "Fired with Popper on 29 of 105 hits",
  ]
  expect tab.texts(css(".stray .symptom")) == ["Maybe chance"]
}

test "following a suspect selects its switch, and shows its cause and sequences" {
  tab = open_tab("/")
  tab.click(css(".suspect strong", text: "Orbit top"))
  expect tab.texts(css(".lamp[aria-pressed=true]")) == ["46"]
  expect tab.has_text(css(".advice"), "No miss is seen until minute 43")
  expect tab.texts(css(".sequence:first-child time")) == ["43:24"]
  expect tab.texts(css(".sequence:first-child .token"))[1..4] == ["37", "46", "31"]
  expect tab.texts(css(".sequence:first-child .token.is-miss")) == ["46"]
}

test "a sequence names its switches without being replayed" {
  tab = open_tab("/")
  tab.click("Orbit top")
  expect tab.texts(css(".sequence:first-child .names span"))[1..4]
    == ["Orbit entry", "Orbit top", "Top lane A"]
  expect tab.texts(css(".sequence:first-child .names .is-miss")) == ["Orbit top"]
  expect tab.count(css(".names span")) == tab.count(css(".sequence .token"))
  expect tab.count(css(".pinball")) == 0
}

test "a bounce that came in multiball says so" {
  tab = open_tab("/")
  tab.click("Left inlane")
  expect tab.texts(css(".sequence :is(time, small)"))
    == ["1:24", "2:01", "in multiball", "2:23", "in multiball"]
}

test "the pages of sequences hold every sighting once" {
  tab = open_tab("/")
  var times = tab.texts(css(".sequence time"))
  for _ in 0..10 {
    tab.click("Next page")
    times.append(tab.texts(css(".sequence time")))
  }

  expect times.size == 32 and Set.of(times).size == 32
  expect tab.is_disabled("Next page")
}

test "a switch that no path forces a ball across isn't said to have no misses" {
  tab = open_tab("/")
  tab.click("Left target")
  expect tab.has_text(css(".dossier hgroup p"), "no path can prove a miss here")
  expect tab.count(css(".sequence")) == 0
}

test "a loaded log lists the switches that never closed" {
  tab = open_tab("/")
  expect tab.count(css(".never-closed")) == 0
  load(tab, "Load a log", "A.csv", three_symptoms_log)
  expect tab.texts(css(".never-closed h3")) == ["18 switches never closed"]
  expect tab.texts(css(".never-closed .token")).join(" ")
    == "15 16 21 22 24 25 26 27 32 33 35 36 37 42 44 45 46 47"
  expect tab.is_visible("42 Left ramp top")
}

test "a very long sequence is opened a piece at a time" {
  tab = open_tab("/")
  chatter = List.filled_by(101, i => "{i * 10},14").join("\n")
  load(tab, "Load a log", "stuck.csv", "ms,event\n{chatter}")
  expect tab.count(css(".sequence .token")) == 50
  tab.click("and 51 more steps")
  tab.click("and 1 more step")
  expect tab.count(css(".sequence .token")) == 101 and tab.count(css(".sequence .more")) == 0
  tab.click("Replay 0:00")
  expect tab.count(css(".story li")) == 101
}

test "a switch that closes twice gets no sound one blamed" {
  tab = open_tab("/")
  for file in [
    repeating_trips(5, 45),
    repeating_trips(2, 45),
    repeating_trips(5, 81),
    each_minute(10, [(0, 26), (1000, 26), (2000, 27)]),
  ] {
    load(tab, "Load a log", "twice.csv", file)
    expect suspects(tab) == [] and tab.count(css(".lamp.is-miss")) == 0
  }
}

test "a burst of 10 bounces is a pattern, and the card says how long it was" {
  tab = open_tab("/")
  for (closures, symptom, lit) in [
    (11, "Bounces", 1), (300, "Bounces", 1), (10, "Maybe chance", 0),
  ] {
    load(tab, "Load a log", "burst.csv", with_lines(log_of("0,serve"), run_of(23, 0, closures, 20)))
    expect suspects(tab) == ["23 Left bumper {symptom} Bounced on 1 of 1 hits"]
    expect tab.count(css(".lamp.is-bounce", text: "23")) == lit
    expect tab.has_text(css(".advice"), "too seldom") == (lit == 0)
    expect tab.has_text(css(".advice"), "Its longest burst had {closures - 1} bounces.")
  }
}
