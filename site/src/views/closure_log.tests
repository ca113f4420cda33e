import test_tabs { css, open_tab }

with test_tabs

test "the log lists the selected switch's closures, each with its verdict" {
  tab = open_tab("/")
  tab.click("Left inlane")
  tab.click("Log")
  expect tab.texts(css(".log .verdict"))[..6]
    == ["Accepted", "Accepted", "Accepted", "Bounce", "Bounce", "Bounce"]
  expect tab.texts(css(".log tbody tr:nth-child(4) :is(th, td)"))
    == ["1:24.069", "Left inlane", "4 ms", "1", "Bounce"]
  expect tab.texts(css(".log tbody tr:nth-child(8) :is(th, td)"))
    == ["2:01.521", "Low bumper", "110 ms", "3", "Accepted"]
  expect tab.has_text(css(".dossier"), "of 307")
}

test "the log can be narrowed to one verdict" {
  tab = open_tab("/")
  tab.click("Left inlane")
  tab.click("Log")
  tab.click("Filter by Verdict")
  tab.click("Bounce")
  expect tab.has_text(css(".paging"), "of 91")
}

test "the log keeps to the chosen minutes" {
  tab = open_tab("/")
  tab.click("Orbit top")
  tab.type("To minute", "5")
  tab.click("Log")
  expect tab.count(css(".log .verdict")) == 7
}

test "the download has a line for every raw closure" {
  tab = open_tab("/")
  tab.click("Log")
  tab.click("Download the whole log as CSV")
  file = tab.downloads()[0]
  lines = file.text().lines().map(line => "{line.trim()}")
  expect file.name == "machine-1-closures.csv" and lines.size == 1 + 4352
  expect lines.has("84069,Left inlane,1,Bounce")
}
