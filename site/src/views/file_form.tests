import test_tabs { css, open_tab }
import ../rules/log_file { read_log }

expect read_log(example).events.size == 6
expect read_log("{example}\n{pause_example}").paused_stretches().size == 1

test "the page explains the file's form" with test_tabs {
  tab = open_tab("/")
  tab.click("How to write a log")
  expect tab.is_focused(css("dialog h2"))
  expect tab.has_text(css("dialog"), "headed ms,event. Each later line has whole milliseconds")
  expect tab.has_text(css("dialog"), "50,000 events at most")
  expect tab.has_text(css("dialog"), "Put pause and resume around the switches that you press")
  tab.click("Close")
  expect tab.count(css("dialog")) == 0
}
