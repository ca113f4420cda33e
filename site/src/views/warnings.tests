// What the page warns of beside the suspects.
import test_tabs { BrowserTab, css, open_tab }
import ../rules/samples { each_minute, repeating_trips }
import ./loading { load }

with test_tabs

fn repeaters(tab: BrowserTab) -> List<Text> { tab.texts(css(".suspects .slow-repeats")) }

test "a switch is named for its slow repeats, until the window makes them bounces" {
  tab = open_tab("/")
  load(tab, "Load a log", "slow.csv", repeating_trips(5, 45))
  expect repeaters(tab) == [
    "42 Left ramp top has slow repeats: 5 of its 15 hits came within 80 ms of the one before. They may be bounces, so try a wider bounce window in the Method tab.",
  ]
  expect tab.count(css(".suspect")) == 0 and tab.count(css(".lamp:not(.is-sound)")) == 0
  tab.click("Method")
  tab.type("Bounce window", "45")
  expect repeaters(tab) == []
  expect tab.texts(css(".heading :is(.token, .summary)")) == ["42", "Bounced on 5 of 10 hits"]
}

test "none is named for two repeats, or for slower ones" {
  tab = open_tab("/")
  expect repeaters(tab) == []
  for file in [
    repeating_trips(2, 45),
    repeating_trips(5, 81),
    each_minute(10, [(0, 26), (1000, 26), (2000, 27)]),
  ] {
    load(tab, "Load a log", "twice.csv", file)
    expect repeaters(tab) == []
  }
}
