// A test that loads no log is of machine 1. Those figures were worked out apart from the page's
// code, from its raw log.
import test_tabs { css, open_tab, role, wait }
import ../rules/samples { log_of }
import ./page_helpers { load }

with test_tabs

test "clicking a switch charts what fired before and after it" {
  tab = open_tab("/")
  tab.click("Orbit top")
  expect tab.texts(css(".dossier hgroup p")) == ["116 raw = 114 accepted + 2 set aside · 31 misses"]
  expect tab.texts(css(".before .name")) == ["Orbit entry"]
  expect tab.is_visible("Orbit entry fired before: 31 missed, 92 accepted")
  expect tab.texts(css(".after .name")) == ["Orbit exit", "Top lane B", "Top lane A", "Top lane C"]
  expect tab.texts(css(".after .number")) == ["84", "16", "12", "11"]

  tab.click("Orbit exit fired after: 16 missed, 68 accepted")
  expect tab.texts(css(".dossier h2")) == ["Orbit exit"]
  expect tab.is_visible("Popper fired before: 29 phantom")
}

test "the neighbors that don't fit are added up" {
  tab = open_tab("/")
  expect tab.texts(css(".before .number")) == ["17", "16", "15", "14", "13"]
  expect tab.is_visible("and 77 more, on 13 other switches")
}

test "the neighbors that don't fit can be opened, and put away again" {
  tab = open_tab("/")
  tab.click("and 77 more, on 13 other switches")
  counts = tab.texts(css(".before .number")).filter_map(text => text.to_int())
  expect counts.size == 5 + 13 and counts[5..].sum() == 77
  expect tab.is_focused("Show fewer")
  tab.press("enter")
  expect tab.texts(css(".before .number")) == ["17", "16", "15", "14", "13"]
}

test "a bouncing switch has a hump of short gaps" {
  tab = open_tab("/")
  tab.click("Left inlane")
  expect tab.texts(css(".gaps b")).join(" ") == "36 40 15 2 2 4 32 38 38 80 18 1"
  expect tab.attribute(css(".gaps .column:nth-child(2)"), "aria-label")
    == "10 ms to under 20 ms: 40 bounce"
  expect tab.attribute(css(".gaps .column:nth-child(2) .upright"), "style") == "height: 50%;"
  expect tab.attribute(css(".gaps .column:last-child"), "aria-label") == "2 min or more: 1 accepted"
}

test "a switch that fails when warm has its misses late in the session" {
  tab = open_tab("/")
  tab.click("Orbit top")
  expect tab.texts(css(".minutes b")).join(" ") == "7 11 7 13 7 4 8 7 11 9 9 9 4 6 13 7 6 9"
  expect tab.attribute(css(".minutes .column:nth-child(11)"), "aria-label")
    == "Minutes 50 to 55: 5 missed, 4 accepted"
  expect tab.attribute(css(".minutes .column:nth-child(11) .is-miss"), "style") == "flex-grow: 5;"
}

test "the keys can find out what's in a column, as the pointer can" {
  tab = open_tab("/")
  tab.click("Orbit top")
  tab.focus("From minute")
  tab.press("shift+tab")
  for key in ["end", "right", "left", "home", "left", "alt+right", "right"] { tab.press(key) }
  wait(1s)
  expect tab.texts(role(:tooltip)) == ["Minutes 5 to 10: 1 unclear, 10 accepted"]

  // Each chart is one stop for Tab.
  tab.press("shift+tab")
  wait(1s)
  expect tab.texts(role(:tooltip)) == ["0 ms to under 10 ms: none"]
}

test "the slider narrows the charts to some minutes, or to none" {
  tab = open_tab("/")
  tab.click("Orbit top")
  tab.type("To minute", "40")
  expect tab.texts(css(".dossier hgroup p")) == ["64 raw = 62 accepted + 2 set aside · 0 misses"]
  expect tab.is_visible("Orbit entry fired before: 50 accepted")
  expect tab.count(css(".minutes .dimmed")) == 10

  tab.type("From minute", "40")
  expect tab.texts(css(".neighbors"))
    == ["Nothing, in these minutes.", "Nothing, in these minutes."]
  expect tab.count(css(".gaps b")) == 0

  tab.click("Show all minutes")
  expect tab.texts(css(".before .number")) == ["123"]
}

test "multiball and the neighbors' bars are drawn to scale" {
  tab = open_tab("/")
  tab.click("Orbit top")
  expect tab.attribute(css(".after .neighbor:nth-child(2) .across"), "style") == "width: 19.0476%;"

  // The first multiball runs from 1:55.942 to 2:43.509.
  expect tab.count(css(".strip span")) == 13
  expect tab.attribute(css(".strip span:first-child"), "style")
    == "left: 2.14707%; width: 0.88087%;"
}

test "the multiball strip tells a screen reader how many stretches it has" {
  tab = open_tab("/")
  expect tab.is_visible(role(:img, "13 stretches of multiball"))
  for (lines, count) in [("0,serve 0,23", "0 stretches"), ("0,serve 0,serve 0,23", "1 stretch")] {
    load(tab, "Load a log", "short.csv", log_of(lines))
    expect tab.attribute(css(".strip"), "aria-label") == "{count} of multiball"
  }
}
