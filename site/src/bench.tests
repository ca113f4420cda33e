import test_tabs { css, open_tab }
import ./views/page_helpers { open_suspects }

with test_tabs

test "servicing a switch brings back the hits that it lost, until that's undone" {
  tab = open_tab("/")
  tab.click("Replay 0:45")
  tab.click("Service it and retest")

  // The switch had really missed 50 balls, though only 32 of those could be shown.
  expect tab.texts(css(".ledger dd"))[0] == "4,402"
  expect tab.texts(css(".lamp.is-miss")) == ["46"]
  expect tab.texts(css(".dossier h2")) == ["Left ramp entry"]
  expect tab.has_text(css(".dossier hgroup p"), " 0 misses")
  expect tab.count(css(".pinball")) == 0

  tab.reload()
  tab.click("Undo the service of Left ramp entry")
  expect tab.texts(css(".ledger dd"))[0] == "4,352"
  expect open_suspects(tab) == ["Left ramp entry"]
}

test "the case is closed once every pattern has been serviced" {
  tab = open_tab("/")
  for _ in 0..5 {
    expect not tab.has_text(css(".suspects"), "Case closed")
    tab.click(css(".suspect:first-of-type .heading"))
    tab.click("Service it and retest")
  }

  expect tab.has_text(css(".suspects"), "Case closed")
  expect tab.count(css(".serviced")) == 5 and tab.count(css(".lamp.is-sound")) == 28
}

test "the case isn't closed while a narrow window hides a bad switch" {
  tab = open_tab("/")
  tab.click("Method")
  tab.type("Bounce window", "0")
  for _ in 0..4 {
    tab.click(css(".suspect:first-of-type .heading"))
    tab.click("Service it and retest")
  }

  expect tab.count(css(".suspect")) == 0 and not tab.has_text(css(".suspects"), "Case closed")
  expect tab.has_text(css(".suspects"), "bad switches go unnoticed")
  tab.click("Reset the windows")
  expect tab.texts(css(".suspect:not(.stray) strong")) == ["Left inlane"]
}

test "a switch that two balls hit at once isn't offered a second service" {
  tab = open_tab("/")
  tab.click("Next machine")
  tab.click("Right bumper")
  tab.click("Service it and retest")
  expect tab.texts(css(".suspect.open :is(.symptom, small)")) == ["Maybe chance", "in multiball"]
  expect not tab.is_visible("Service it and retest")
}

test "another machine starts with its own faults and no repairs" {
  tab = open_tab("/")
  expect tab.is_visible("38 invented test games in 90 minutes")
  tab.click("Service it and retest")
  tab.click("Next machine")
  expect tab.value("Machine") == "2" and tab.count(css(".serviced")) == 0
  expect tab.texts(css(".lamp.is-miss")) == ["17", "42"]
  expect tab.count(css(".suspect.open:first-of-type")) == 1
}

test "a machine still has its repairs after a look at another" {
  tab = open_tab("/")
  tab.click("Service it and retest")
  tab.click("Next machine")
  tab.click("Service it and retest")
  tab.reload()
  tab.type("Machine", "1")
  tab.press("enter")
  expect tab.texts(css(".serviced span")) == ["Left ramp entry was serviced"]
  expect open_suspects(tab) == ["Orbit top"]
  tab.click("Next machine")
  expect tab.count(css(".serviced")) == 1 and tab.count(css(".lamp.is-miss")) == 1
}

test "a job that was saved with only one machine's repairs is still read" {
  tab = open_tab("/")
  tab.store(:local, "pinball-job", `{"machine":2,"serviced":["shooter_gate"]}`)
  tab.reload()
  expect tab.value("Machine") == "2"
  expect tab.texts(css(".serviced span")) == ["Shooter gate was serviced"]
}

test "a number that no machine has is refused, and the last machine leads to the first" {
  set_time_limit(120s)
  tab = open_tab("/")
  tab.type("Machine", each("0", "ten", "", "10000"))
  tab.press("enter")
  expect tab.texts(css(".ledger dd"))[0] == "4,352"
  tab.type("Machine", "9999")
  tab.press("enter")
  expect tab.texts(css(".ledger dd"))[0] != "4,352"
  tab.click("Next machine")
  expect tab.value("Machine") == "1"
}

test "a repair in one tab reaches another that's in the middle of a replay" {
  (first, second) = (open_tab("/"), open_tab("/"))
  first.click("Replay 0:45")
  second.click("Service it and retest")
  expect first.count(css(".serviced")) == 1 and first.count(css(".pinball")) == 0
}
