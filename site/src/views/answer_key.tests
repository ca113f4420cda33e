import test_tabs { css, open_tab }

test "the answer key compares what happened with what was counted" with test_tabs {
  tab = open_tab("/")
  tab.click("Service it and retest")
  tab.click("Answer key")
  expect tab.has_text(css(".answers"), "Orbit top misses about 49% of balls from minute 43.")
  expect tab.texts(css(".answers small")) == [
    "It has been serviced.",
    "It happened 36 times, and the detective counted 31.",
    "It happened 47 times, and the detective counted 47.",
    "It happened 36 times, and the detective counted 29.",
    "It happened 54 times, and the detective counted 38.",
  ]
  tab.press("escape")
  expect tab.count(css(".answers")) == 0
}
