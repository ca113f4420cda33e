import test_tabs { css, open_tab, wait }
import ../machine/session { run_session }
import ../rules/samples { bouncing_log, good_trips, half_bad_log, log_of, three_symptoms_log }
import ./page_helpers { ledger, load, on_bench, open_suspects, suspects }

with test_tabs

test "an invented machine's log is saved with each closure, serve and drain" {
  tab = open_tab("/")
  tab.click("Save this log")
  file = tab.downloads()[0]
  lines = file.text().lines().map(line => "{line}")
  serves = lines.count(line => line.ends_with(",serve"))
  expect file.name == "machine-1.csv" and lines[0] == "ms,event" and lines.has("84069,14")
  expect serves == run_session(1, []).recording.balls.size and lines.size == 1 + 4352 + 2 * serves
}

test "a loaded log is investigated under its name, with no answer key, service or all-clear" {
  tab = open_tab("/")
  tab.click("Service it and retest")
  tab.click("Orbit top")
  expect tab.is_visible("Answer key") and tab.is_visible("Service it and retest")
  load(tab, "Load a log", "A.csv", three_symptoms_log)
  expect on_bench(tab) == ["A.csv"]
  expect tab.texts(css(".ledger dd")) == ["11", "9", "2", "1", "1", "0"]
  expect suspects(tab) == [
    "42 Left ramp top Maybe chance Missed 1 of 1 known crossings",
    "14 Left inlane Maybe chance Bounced on 1 of 1 hits",
    "34 Left target Maybe chance Fired with Left bumper on 1 of 1 hits",
  ]
  for words in ["Answer key", "Service it", "was serviced", "Case closed", "Next machine"] {
    expect not tab.has_text(css("body"), words)
  }

  tab.click("Replay 0:03")
  wait(10s)
  expect tab.texts(css(".story .is-miss")) == ["Left ramp top stayed silent"]
  tab.click("Method")
  tab.type("Bounce window", "19")
  expect ledger(tab) == "11 = 10 + 1"
}

test "a refusal names the line, and leaves the bench as it was" {
  tab = open_tab("/")
  load(tab, "Load a log", "A.csv", three_symptoms_log)
  for (text, why) in [
    (
      three_symptoms_log.replace("2304,34", "2304,38"),
      "Line 7 has an event that isn't serve, drain, pause, resume or a",
    ),
    (three_symptoms_log.replace("2304,34", "2299,34"), "Line 7 has an earlier time"),
    (three_symptoms_log.replace("2304,34", "2304.5,34"), "Line 7 has a time that isn't whole"),
    (three_symptoms_log + "7000,drain", "Line 15 has a drain with no ball"),
    (three_symptoms_log + "28800000,23", "Line 15 has a time of 8 hours"),
    ("ms,event", "It has no closure"),
  ] {
    load(tab, "Load a log", "bad.csv", text)
    expect tab.has_text(css(".refusal"), "bad.csv wasn't loaded. {why}")
    expect on_bench(tab) == ["A.csv"] and ledger(tab) == "11 = 9 + 2"
  }

  load(tab, "Load a log", "bad.csv", "ms,event\n0,11")
  expect tab.count(css(".refusal")) == 0 and ledger(tab) == "1 = 1 + 0"
  expect tab.is_visible("No miss, bounce or phantom was found in this log.")
}

test "a bad heading or a third field is refused too, and the refusal can be dismissed" {
  tab = open_tab("/")
  for (text, why) in [
    ("time,event\n0,11", "Line 1 should be the heading ms,event."),
    ("ms,event\n0,11,5", "Line 2 should have a time, one comma and an event."),
  ] {
    load(tab, "Load a log", "bad.csv", text)
    expect tab.texts(css(".refusal")) == ["bad.csv wasn't loaded. {why} Dismiss"]
    tab.click("Dismiss")
    expect tab.count(css(".refusal")) == 0 and ledger(tab) == "4,352 = 4,163 + 189"
  }
}

test "a pause or a resume that's out of turn is refused, and so is a log of nothing else" {
  tab = open_tab("/")
  load(tab, "Load a log", "first.csv", half_bad_log())
  for (lines, why) in [
    ("0,23 5,pause 9,pause", "Line 4 has a pause during a pause."),
    ("0,23 5,resume", "Line 3 has a resume outside a pause."),
    ("0,pause 5,resume", "It has no closure"),
  ] {
    load(tab, "Load a log", "bad.csv", log_of(lines))
    expect tab.has_text(css(".refusal"), "bad.csv wasn't loaded. {why}")
    expect on_bench(tab) == ["first.csv"] and ledger(tab) == "35 = 35 + 0"
  }
}

test "the chart of minutes and the range take in the last line" {
  tab = open_tab("/")
  for (at, width) in [(5_399_999, 5), (5_400_000, 10), (28_799_999, 30), (5_399_999, 5)] {
    load(tab, "Load a log", "long.csv", "{three_symptoms_log}{at},23")
    tab.click("Left bumper")
    expect ledger(tab) == "12 = 10 + 2"
    expect tab.texts(css(".minutes b")) == ["1", "1"] and tab.count(css(".minutes .column")) == 18
    expect tab.attribute(css(".minutes .column:first-child"), "aria-label")
      == "Minutes 0 to {width}: 1 accepted"
    expect tab.value("To minute") == "{18 * width}"
    expect tab.has_text(css(".dossier hgroup p"), "2 raw = 2 accepted")
    tab.type("To minute", "{width}")
    expect tab.has_text(css(".dossier hgroup p"), "1 raw = 1 accepted")
  }
}

test "a loaded log is saved as it was, and its closures are downloaded under its name" {
  tab = open_tab("/")
  load(tab, "Load a log", "A.txt", three_symptoms_log)
  tab.click("Save this log")
  tab.click("Log")
  tab.click("Download the whole log as CSV")
  expect tab.downloads().map(file => file.name) == ["A.txt", "A-closures.csv"]
  expect tab.downloads()[0].text() == three_symptoms_log
}

test "a reload keeps the log and what's on the bench, until the log is removed" {
  tab = open_tab("/")
  load(tab, "Load a log", "A.csv", three_symptoms_log)
  tab.reload()
  expect on_bench(tab) == ["A.csv"] and ledger(tab) == "11 = 9 + 2"
  tab.click("Invented machines")
  tab.reload()
  expect ledger(tab) == "4,352 = 4,163 + 189"
  tab.click("A.csv")
  tab.click("Remove my logs")
  expect on_bench(tab) == [] and open_suspects(tab) == ["Left ramp entry"]
  tab.reload()
  expect on_bench(tab) == [] and ledger(tab) == "4,352 = 4,163 + 189"
}

test "if the browser can't store a log, the page says so and carries on" {
  tab = open_tab("/")
  tab.set_storage_full(true)
  load(tab, "Load a log", "A.csv", three_symptoms_log)
  expect tab.has_text(css(".unstored"), "couldn't store") and ledger(tab) == "11 = 9 + 2"
  load(tab, "Load a retest", "B.csv", good_trips(3))
  expect ledger(tab) == "12 = 12 + 0"
  tab.click("Invented machines")
  tab.click("A.csv")
  expect tab.count(css(".unstored")) == 1 and ledger(tab) == "11 = 9 + 2"

  // Once there's room, the next change stores all of it.
  tab.set_storage_full(false)
  tab.click("Retest: B.csv")
  expect tab.count(css(".unstored")) == 0
  tab.reload()
  expect ledger(tab) == "12 = 12 + 0" and tab.is_visible("A.csv")
}

test "a stored log that has been damaged gives way to the invented machine" {
  tab = open_tab("/")
  tab.store(:local, "pinball-logs", `{"first":{"name":"A.csv","text":"ms"},"on_bench":"first"}`)
  tab.reload()
  expect on_bench(tab) == [] and tab.is_visible("Answer key")
}

test "a retest replaces the last one, and a new log drops both" {
  tab = open_tab("/")
  expect not tab.is_visible("Load a retest")
  load(tab, "Load a log", "A.csv", three_symptoms_log)
  load(tab, "Load a retest", "B.csv", good_trips(2))
  load(tab, "Load a retest", "C.csv", good_trips(3))
  load(tab, each("Load a log", "Load a retest"), "D.csv", "ms,event")
  expect tab.texts(css(".file-name")) == ["Invented machines", "A.csv", "Retest: C.csv"]
  expect on_bench(tab) == ["Retest: C.csv"] and ledger(tab) == "12 = 12 + 0"
  tab.click("Save this log")
  expect tab.downloads()[0].text() == good_trips(3)

  load(tab, "Load a log", "E.csv", good_trips(1))
  expect tab.texts(css(".file-name")) == ["Invented machines", "E.csv"]
}

test "a log and its retest keep their own figures, and the same switch stays selected" {
  tab = open_tab("/")
  load(tab, "Load a log", "A.csv", three_symptoms_log)
  load(tab, "Load a retest", "B.csv", good_trips(100))
  tab.click("Left inlane")
  expect tab.has_text(css(".dossier hgroup p"), "100 raw = 100 accepted + 0 set aside")
  expect tab.count(css(".suspect")) == 0 and tab.value("To minute") == "180"
  tab.click("A.csv")
  expect tab.has_text(css(".dossier hgroup p"), "2 raw = 1 accepted + 1 set aside")
  expect tab.count(css(".suspect")) == 3 and tab.value("To minute") == "90"
}

test "the range of minutes stays between a log and its retest, and doesn't narrow a card" {
  tab = open_tab("/")
  load(tab, "Load a log", "first.csv", half_bad_log())
  load(tab, "Load a retest", "retest.csv", good_trips(10))
  tab.type("To minute", "5")
  expect tab.texts(css(".dossier hgroup p")) == ["5 raw = 5 accepted + 0 set aside · 0 misses"]
  tab.click("first.csv")
  expect tab.value("To minute") == "5"
  expect tab.texts(css(".dossier hgroup p")) == ["0 raw = 0 accepted + 0 set aside · 5 misses"]
  expect tab.texts(css(".suspect .summary")) == ["Missed 5 of 10 known crossings"]
}

test "a retest selects its prime suspect only if an invented machine was on the bench" {
  tab = open_tab("/")
  load(tab, "Load a log", "first.csv", half_bad_log())
  tab.click("Invented machines")
  for expected in ["Left target", "Scoop"] {
    tab.click("Scoop")
    load(tab, "Load a retest", "retest.csv", bouncing_log())
    expect on_bench(tab) == ["Retest: retest.csv"] and tab.texts(css(".dossier h2")) == [expected]
  }
}

test "a first log always selects its prime suspect, even if it's the same file again" {
  tab = open_tab("/")
  for _ in 0..2 {
    tab.click("Scoop")
    load(tab, "Load a log", "first.csv", bouncing_log())
    expect tab.texts(css(".dossier h2")) == ["Left target"]
  }
}

test "choosing what's on the bench selects its prime suspect only if that's another machine" {
  tab = open_tab("/")
  load(tab, "Load a log", "first.csv", bouncing_log())
  for (choice, expected) in [
    ("first.csv", "Scoop"),
    ("Invented machines", "Left ramp entry"),
    ("Invented machines", "Scoop"),
    ("first.csv", "Left target"),
  ] {
    tab.click("Scoop")
    tab.click(choice)
    expect tab.texts(css(".dossier h2")) == [expected]
  }
}

test "two tabs share the logs, and a removal in one reaches the other's replay" {
  (one, other) = (open_tab("/"), open_tab("/"))
  load(one, "Load a log", "A.csv", three_symptoms_log)
  load(other, "Load a retest", "B.csv", three_symptoms_log)
  expect one.texts(css(".file-name")) == ["Invented machines", "A.csv", "Retest: B.csv"]
  one.click("Left ramp top")
  one.click("Replay 0:03")
  other.click("Remove my logs")
  expect ledger(one) == "4,352 = 4,163 + 189" and one.count(css(".pinball, .file-name")) == 0
}

test "a retest isn't left on the bench, with no way back, if its first log has been damaged" {
  tab = open_tab("/")
  files = `"first":{"name":"A","text":"ms"},"retest":{"name":"B","text":"ms,event\n0,11"}`
  tab.store(:local, "pinball-logs", "\{{files},\"on_bench\":\"retest\"}")
  tab.reload()
  expect ledger(tab) == "4,352 = 4,163 + 189"
}
